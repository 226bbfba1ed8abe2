dialog.surprise { display: flex; flex-direction: column; gap: 0.6rem; width: min(28rem, 100vw - 1.5rem); max-width: none }
.surprise > :global(*) { flex: none; margin-block: 0 }
.difficulty { display: grid; justify-content: start; gap: 0.1rem; height: auto; margin: 0; padding: 0.7rem 1rem; text-align: start; white-space: normal }
.difficulty span { font-weight: 400 }
