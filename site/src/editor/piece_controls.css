.piece { display: flex; flex: none; gap: 12px; align-items: center; outline: none; }
.main, .size, .ridges { display: flex; gap: 2px; align-items: center; }
#back, .opener { display: none; }
.ghost { width: 34px; min-width: 0; padding: 0; }

select { flex: 1 0 6rem; width: 6rem; min-width: 0; border-color: transparent; background-color: rgb(255 255 255 / 0.14); }
output { display: grid; flex: none; justify-items: center; font-size: 0.85rem; font-weight: 700; line-height: 1.1; }
output :global(svg) { color: var(--pale); }

.ridges svg { flex: none; width: 24px; height: 24px; }
polygon { fill: rgb(255 255 255 / 0.25); }
path { stroke: white; stroke-width: 4; stroke-linecap: round; }
.ridges [aria-pressed="true"], .ridges [aria-pressed="true"]:hover { background: #2f8fd0; }

/* The pictures turn with the lagoon. */
.turned .ridges svg, .turned output :global(svg) { rotate: 90deg; }

@media (max-width: 1100px) {
  .piece { width: 286px; gap: 0; }
  .main, .size, .ridges { display: none; flex: 1; min-width: 0; }
  .showing-main .main, .showing-size .size, .showing-ridges .ridges { display: flex; }
  .opener, .piece:not(.showing-main) #back { display: inline-flex; }
  .opener { min-width: 0; padding-inline: 10px; }
  .main { gap: 4px; }
  .size .ghost, .ridges .ghost { flex: 1; }
  .ridges { gap: 1px; }
  #back { width: 28px; }
}

@media (max-width: 720px) and (orientation: portrait) {
  .piece { flex: 1 0 100%; }
}
