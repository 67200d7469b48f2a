/* The card goes at the bottom of this, or at the top. */
#card-room {
  position: fixed;
  inset: var(--below-top-bar) 12px 14px;
  display: grid;
  align-content: end;
  justify-items: center;
  pointer-events: none;
}

#card-room.high { align-content: start; }

.result {
  display: grid;
  gap: 6px;
  justify-items: center;
  width: 100%;
  max-width: 26rem;
  padding: 16px 20px 20px;
  text-align: center;
  animation: appear 0.4s;
}

.heading { display: flex; flex-direction: column; gap: 6px 10px; align-items: center; }
.result :global(.stars) { font-size: 2.6rem; }
h2 { margin: 0; font-size: 1.6rem; }
p { margin: 0 0 8px; color: var(--pale); font-size: 1rem; text-wrap: balance; }

/* A short window keeps its height for the family. */
@media (max-height: 740px) {
  #card-room { bottom: 6px; }
  .result { gap: 4px 8px; padding: 7px 12px; }
  .heading { flex-direction: row; }
  .result :global(.stars) { font-size: 1.5rem; }
  h2 { font-size: 1.1rem; }
  p { margin: 0; font-size: 0.9rem; line-height: 1.25; }
  .result button { padding-inline: 12px; }
}

/* If it's wide too, the buttons go beside the words. */
@media (max-height: 740px) and (min-width: 560px) {
  .result { grid-template-columns: 1fr max-content; row-gap: 2px; max-width: 42rem; }
  .row { grid-area: 1 / 2 / span 2; }
}

@keyframes appear { from { opacity: 0; } }
