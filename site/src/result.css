.result {
  position: fixed;
  inset: auto 12px 14px;
  display: grid;
  gap: 6px;
  justify-items: center;
  max-width: 26rem;
  margin: 0 auto;
  padding: 16px 20px 20px;
  text-align: center;
  animation: appear 0.4s;
}

.result.high { inset: var(--below-top-bar) 12px auto; }
.result :global(.stars) { font-size: 2.6rem; }
h2 { margin: 0; font-size: 1.6rem; }
p { margin: 0 0 8px; color: var(--pale); font-size: 1rem; text-wrap: balance; }

@keyframes appear { from { opacity: 0; } }
