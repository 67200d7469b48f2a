h3 { margin: 0.8rem 0 0.3rem; color: var(--pale); font-size: 0.75rem; letter-spacing: 0.09em; text-transform: uppercase; }

.tiles { display: grid; grid-template-columns: repeat(4, minmax(0, 1fr)); gap: 6px; margin: 0 -6px; }
.tile { display: grid; gap: 3px; align-content: start; padding: 6px; border-radius: 14px; text-align: start; }
.tile:hover, .tile[aria-current="true"] { background: rgb(255 255 255 / 0.13); }
.tile strong { overflow-wrap: anywhere; }
.record { display: flex; flex-wrap: wrap; align-items: center; justify-content: space-between; color: var(--pale); }

@media (max-width: 640px) {
  .tiles { grid-template-columns: repeat(2, minmax(0, 1fr)); }
  .tile { font-size: 0.85rem; }
}
