.picker { width: min(54rem, 100vw - 1.5rem); max-width: none; }
h2, p { margin: 0; }
h3 { margin: 0.8rem 0 0.3rem; color: var(--pale); font-size: 0.75rem; letter-spacing: 0.09em; text-transform: uppercase; }
#total-stars { margin-left: auto; color: var(--gold); }

.tiles { display: grid; grid-template-columns: repeat(4, minmax(0, 1fr)); gap: 6px; margin: 0 -6px; }
.tile { display: grid; gap: 3px; align-content: start; padding: 6px; border-radius: 14px; text-align: start; }
.tile:hover, .tile[aria-current="true"] { background: rgb(255 255 255 / 0.13); }
.tile strong { overflow-wrap: anywhere; }
.record { display: flex; flex-wrap: wrap; align-items: center; justify-content: space-between; color: var(--pale); }

.making { gap: 6px; margin-top: 8px; }
#my-levels { outline: none; }
.made { display: grid; grid-template: 1fr auto / minmax(0, 1fr); }
.actions { display: grid; grid-template-columns: minmax(0, 1fr) 34px; gap: 4px 2px; padding: 2px 6px 8px; }
.actions .icon { width: 34px; min-width: 0; }
.actions button:not(.icon) { min-width: 0; padding-inline: 4px; font-size: 0.85rem; white-space: nowrap; }

.chart { width: 100%; height: auto; border-radius: 10px; }
polyline { stroke: #4fb0e8; stroke-width: 22; stroke-linecap: round; }

@media (max-width: 640px) {
  .tiles { grid-template-columns: repeat(2, minmax(0, 1fr)); }
  .tile { font-size: 0.85rem; }
}
