.game {
  display: grid;
  grid-template: auto minmax(0, 1fr) / minmax(0, 1fr) 21.25rem;
  height: 100dvh;
  background: var(--paper);
  color: var(--ink);
}

.masthead {
  grid-column: 1 / -1;
  display: flex;
  flex-wrap: wrap;
  align-items: center;
  gap: 0.25rem 1rem;
  min-height: 3.75rem;
  padding: 0.5rem 1.25rem;
  background: var(--night);
  color: var(--paper);
}

.masthead h1 { margin: 0 auto 0 0; font-size: 1.45rem; font-style: italic; font-weight: 400 }
.masthead button { border: 1px solid #fff3; border-radius: 2rem; background: none; box-shadow: none; color: inherit }
.masthead button:hover { background: #fff2 }
.masthead button:focus-visible { outline-color: var(--lantern) }

/* Each room's button is a little archway. */
.rooms { display: flex; gap: 0.3rem }
.rooms button { width: 2rem; min-width: 0; padding: 0.2rem 0 0; border-radius: 1rem 1rem 0.2rem 0.2rem }
.masthead nav button[aria-current] { background: var(--paper); color: var(--night) }
.masthead .rooms button.solved { background: var(--lantern); color: var(--night) }
.masthead .rooms button.solved[aria-current] { box-shadow: 0 0 0 2px var(--night), 0 0 0 3px var(--paper) }

.new-rooms { display: flex; gap: 0.3rem }

.stage { position: relative; min-height: 0; padding: 0; background: var(--night) }

.coach {
  position: absolute;
  inset: auto 0.5rem 4rem;
  width: fit-content;
  margin: 0 auto;
  padding: 0.3rem 0.9rem;
  border-radius: 1rem;
  background: #fbf5e9e6;
  font-size: 0.8125rem;
  pointer-events: none;
}

.damage {
  position: absolute;
  inset: 0.5rem 0.5rem auto;
  display: flex;
  align-items: center;
  gap: 0.5rem;
  width: fit-content;
  margin: 0 auto;
  padding: 0.6rem 0.6rem 0.6rem 1rem;
  border: 2px solid var(--primary-text);
  border-radius: 0.6rem;
  background: var(--paper);
}

.damage p { margin: 0 }

.actions {
  position: absolute;
  inset: auto 0 1rem;
  display: flex;
  justify-content: center;
  gap: 0.5rem;
  pointer-events: none;
}

.actions button { padding-inline: 1rem; border: 0; border-radius: 2rem; background: #261d33e6; color: var(--paper); pointer-events: auto }
.actions button:hover { background: #463659 }
.actions :global(kbd) { border: 0; background: none; box-shadow: none; color: var(--lantern) }
.drop { width: 0.85rem; height: 0.85rem; border-radius: 0 50% 50%; rotate: 45deg }

@media (hover: none) {
  .actions :global(kbd), .coach span { display: none }
}

@media (max-width: 52rem) and (orientation: portrait), (max-width: 38rem) {
  .game { grid-template: auto min(100vw, 55dvh) 1fr / minmax(0, 1fr); height: auto; min-height: 100dvh }
  .masthead { padding-inline: 0.75rem }
  .masthead h1 { font-size: 1.15rem }
  .rooms { order: 1; width: 100% }
  .new-rooms { order: 2; width: 100% }
  .rooms button, .new-rooms button { flex: 1 }
  .new-rooms button { padding-inline: 0.25rem }
  .actions { justify-content: start; inset: auto 0.5rem 0.5rem }
  .actions :global(kbd) { display: none }
  .coach { inset: 0.5rem 0.5rem auto }
}

/* A high-contrast theme takes away the backgrounds that show a state, so these use its own colors. */
@media (forced-colors: active) {
  .masthead nav button[aria-current],
  .masthead .rooms button.solved[aria-current] { background: Highlight; box-shadow: none; color: HighlightText }
  .masthead button:focus-visible { outline-color: Highlight }
  .rooms button { gap: 0 }
  .rooms .solved::after { content: "✓" }
  .drop { forced-color-adjust: none }
}
