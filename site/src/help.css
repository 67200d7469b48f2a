.help { width: min(40rem, 100vw - 1.5rem); max-width: none; font-size: 0.95rem; }
h2 { margin: 0; }
h3 { margin: 1rem 0 0.4rem; }
ul { display: grid; gap: 6px; }
strong { color: var(--gold); }
.help :global(dl.shortcuts) { display: block; columns: 14rem; column-gap: 2rem; }
.help :global(dl.shortcuts > *) { break-inside: avoid; }
