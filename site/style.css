@import "stet/look";

@palette { color: #2f8fd0 }

:root {
  --font-sans: ui-rounded, "SF Pro Rounded", "Nunito", "Segoe UI", system-ui, sans-serif;
  --radius: 12px;
  --gold: #ffc94a;
  --pale: #b5d9f0;
  --below-top-bar: 76px;
}

body { background: #0a2a4a; }
dialog, option, .floating-panel, [role="menu"], .toast { background: #0c2140; }
button:not(.ghost, .plain, .go, .primary, .danger, [role="menuitem"]), .ghost:enabled:hover, .ghost[aria-expanded="true"], [role="menuitem"]:focus { background: rgb(255 255 255 / 0.14); }

/* Delete's question quotes a title, which may be one long word. */
.confirm { overflow-wrap: anywhere; }

canvas { position: fixed; inset: 0; width: 100%; height: 100%; }
#lagoon { touch-action: none; user-select: none; cursor: crosshair; outline: none; }
#lagoon.grabbable { cursor: grab; }

/* A notice keeps off the bars, and a press goes through it to whatever it does cover. */
.toasts { --toasts-inset: auto 12px var(--below-top-bar) auto; }
.toasts, .toast { pointer-events: none; }
.toast button { pointer-events: auto; }
.toast button:empty { display: none; }

/* After a win, notices begin at the card's edge and pile up away from it. */
:root:has(#card-room) .toasts { --toasts-inset: auto 12px calc(14px + var(--card-height)) auto; max-height: none; }
:root:has(#card-room.high) .toasts { --toasts-inset: calc(var(--below-top-bar) + var(--card-height)) 12px auto auto; }

/* The bars */

.glass {
  background: rgb(8 24 48 / 0.84);
  border: 1px solid rgb(255 255 255 / 0.14);
  border-radius: 18px;
  box-shadow: 0 6px 24px rgb(0 10 30 / 0.3);
  color: white;
  pointer-events: auto;
}

.top-bar {
  position: fixed;
  inset: 10px 12px auto;
  display: flex;
  gap: 8px;
  pointer-events: none;
}

.top-bar hgroup { display: grid; gap: 0; align-content: center; margin: 0; padding: 6px 18px; }
.top-bar h1, .tally dt {
  margin: 0;
  color: var(--pale);
  font-size: 0.68rem;
  font-weight: 600;
  letter-spacing: 0.09em;
  line-height: 1.4;
  text-transform: uppercase;
  white-space: nowrap;
}
#level, .tally dd { margin: 0; color: white; font-size: 1.2rem; font-weight: 700; line-height: 1.25; white-space: nowrap; }
#level { overflow: hidden; text-overflow: ellipsis; }

.tally { display: flex; gap: 18px; align-items: center; margin: 0; padding: 6px 18px; text-align: center; }
.tally div { display: grid; justify-items: center; }
.tally dd.over { color: #ffa98f; }

.tools { display: flex; align-items: center; margin-left: auto; padding: 6px; }
.tools [aria-pressed]:not(:hover) { background: none; }

.bottom-bar {
  position: fixed;
  inset: auto 12px 10px;
  display: flex;
  gap: 6px 16px;
  align-items: center;
  max-width: 68rem;
  min-height: 56px;
  margin: 0 auto;
  padding: 6px 10px;
}

.family { display: flex; gap: 2px; }
.family button { gap: 6px; padding-inline: 10px; }
.family .ghost[aria-pressed="true"] { background: rgb(255 255 255 / 0.18); color: white; }
.scarf { flex: none; width: 11px; height: 11px; border-radius: 50%; }

#message { flex: 1; margin: 0; font-size: 1rem; line-height: 1.3; text-align: center; text-wrap: balance; }

.go { padding-inline: 20px; border: 0; background: var(--gold); color: #2b1d00; font-weight: 700; }
.go:disabled { background: rgb(255 255 255 / 0.14); color: white; }

@media (max-width: 1100px) {
  .tools .ghost span { display: none; }
  #message { font-size: 0.9rem; }
}

/* On a narrow screen, each bar takes two rows. */
@media (max-width: 720px) and (orientation: portrait) {
  :root { --below-top-bar: 122px; }
  .top-bar { inset: 6px 8px auto; flex-wrap: wrap; gap: 5px; }
  .top-bar hgroup { flex: 1; min-width: 0; }
  .top-bar h1 { letter-spacing: 0.03em; }
  #level { font-size: 1rem; }
  .tools { flex: 1 0 100%; justify-content: space-around; padding: 0 6px; }
  .bottom-bar { inset: auto 8px 6px; flex-wrap: wrap; justify-content: space-between; }
  #message { flex: 1 0 100%; order: -1; }
}

/* In a small window that's wider than it's tall, the bars are as thin as they can be. */
@media (max-height: 500px) and (orientation: landscape), (max-width: 900px) and (orientation: landscape) {
  :root { --below-top-bar: 54px; }
  .top-bar { top: 4px; }
  .top-bar h1 { display: none; }
  #level, .tally dd { font-size: 0.95rem; }
  .tally, .tools { padding-block: 0; }
  .bottom-bar { bottom: 4px; min-height: 0; padding-block: 2px; }
  .family button { padding-inline: 5px; }
  .family button, #message { font-size: 0.75rem; }
}

/* Either way up, a narrow window keeps its width for the title and the message. */
@media (max-width: 800px) {
  .top-bar hgroup { padding-inline: 10px; }
  .tally { gap: 10px; padding-inline: 10px; }
  .bottom-bar { column-gap: 4px; padding-inline: 8px; }
  .family button { flex-direction: column; gap: 2px; min-width: 0; padding: 4px 5px; font-size: 0.7rem; }
  .go { padding-inline: 14px; }
}

@media (max-width: 350px) {
  #level { font-size: 0.9rem; }
  #message { font-size: 0.75rem; }
}
