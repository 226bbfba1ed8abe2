/* It has room for a wrong answer's pictures from the start, so its size doesn't give the verdict away. */
dialog.verdict {
  display: grid;
  grid-template: "stand findings" minmax(0, 1fr) "stand choices" auto / minmax(0, 1fr) clamp(23rem, 48%, 37rem);
  gap: 0;
  width: min(78rem, 100vw - 1.5rem);
  max-width: none;
  height: min(47rem, 100dvh - 1.5rem);
  max-height: none;
  padding: 0;
  border: 0;
}

.verdict :global(.stand) { grid-area: stand }
.findings { grid-area: findings; display: flex; flex-direction: column; gap: 1rem; margin: 0; padding: 1.5rem 1.5rem 0.25rem; overflow-y: auto }
.findings > :global(*) { flex: none }
.outcome p { margin: 0.6rem 0 0; line-height: 1.5 }
.verdict .choices { grid-area: choices; margin: 0; padding: 0.75rem 1.5rem 1.5rem }

@media (max-width: 52rem) and (orientation: portrait), (max-width: 38rem) {
  dialog.verdict { grid-template: "stand" 42% "findings" minmax(0, 1fr) "choices" auto / minmax(0, 1fr); height: calc(100dvh - 1.5rem) }
  /* The model gives way to the pictures, as far as it can. */
  dialog.verdict:has(:global(.comparison)) { grid-template-rows: minmax(min(14rem, 42%), 1fr) auto auto }
  .findings { gap: 0.6rem; padding: 1rem 1rem 0.25rem }
  .verdict .choices { padding: 0.5rem 1rem 0.75rem }
}
