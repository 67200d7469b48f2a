#title {
  flex: 0 1 20rem;
  width: auto;
  min-width: 0;
  height: auto;
  padding-inline: 14px;
  font-size: 1.1rem;
  font-weight: 700;
  text-decoration: underline dashed var(--pale) 1px;
  text-underline-offset: 5px;
}

#message.troubled { color: #ffa98f; font-weight: 600; }

@media (max-width: 720px) and (orientation: portrait) {
  #title { flex: 1 1 0; font-size: 1rem; }
}
