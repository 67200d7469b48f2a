p { margin: 0; }
#my-levels { outline: none; }
.made { display: grid; grid-template: 1fr auto / minmax(0, 1fr); }
.actions { display: grid; grid-template-columns: minmax(0, 1fr) 34px; gap: 4px 2px; padding: 2px 6px 8px; }
.actions .icon { width: 34px; min-width: 0; }
.actions button:not(.icon) { min-width: 0; padding-inline: 4px; font-size: 0.85rem; white-space: nowrap; }
