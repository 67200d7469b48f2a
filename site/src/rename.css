.opener { grid-column: 1 / -1; min-width: 0; font-size: 0.85rem; }
