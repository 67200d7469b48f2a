#title {
  flex: 0 1 20rem;
  width: auto;
  min-width: 0;
  height: auto;
  padding-inline: 14px;
  font-size: 1.1rem;
  font-weight: 700;
  text-decoration: underline dashed var(--pale) 1px;
  text-underline-offset: 5px;
}

.steps { display: flex; flex: none; gap: 4px; align-items: center; padding: 6px; }
.steps button { padding-inline: 12px; border: 0; font-weight: 700; }
#message.troubled { color: #ffa98f; font-weight: 600; }

@media (max-width: 900px), (max-height: 500px) {
  .steps { padding: 2px; }
  .steps button { border-radius: 16px; }
}

@media (max-width: 720px) and (orientation: portrait) {
  #title { flex: 1 1 0; font-size: 1rem; }
}
