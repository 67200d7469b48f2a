.picker { width: min(54rem, 100vw - 1.5rem); max-width: none; }
h2, p { margin: 0; }
#total-stars { margin-left: auto; color: var(--gold); }
.making { gap: 6px; margin-top: 8px; }
