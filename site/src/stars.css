.stars { display: inline-flex; gap: 0.1em; color: rgb(255 255 255 / 0.22); }
.stars :global(svg) { display: block; width: 1em; height: 1em; fill: currentColor; stroke: none; }
.earned { color: var(--gold); }

@media (prefers-reduced-motion: no-preference) {
  .earned { animation: pop 0.4s 0.1s cubic-bezier(0.3, 1.8, 0.6, 1) backwards; }
  .earned:nth-child(2) { animation-delay: 0.25s; }
  .earned:nth-child(3) { animation-delay: 0.4s; }
}

@keyframes pop { from { scale: 0; } }
