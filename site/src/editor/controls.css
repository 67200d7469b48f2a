#title { flex: 0 1 20rem; width: auto; min-width: 0; height: auto; padding-inline: 14px; font-size: 1.1rem; font-weight: 700; }
#title { text-decoration: underline dashed var(--pale) 1px; text-underline-offset: 5px; }
#message.troubled { color: #ffa98f; font-weight: 600; }

.piece { display: flex; gap: 4px; align-items: center; outline: none; }
select { flex: 1 0 6.2rem; width: 6.2rem; min-width: 0; border-color: transparent; background-color: rgb(255 255 255 / 0.14); }

@media (max-width: 720px) and (orientation: portrait) {
  #title { flex: 1 1 0; font-size: 1rem; }
  .piece { flex: 1 0 100%; }
}
