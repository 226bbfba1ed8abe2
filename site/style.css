@import "stet/look";

@palette { color: #b81d36; gray: warm }

:root {
  --font-heading: "Iowan Old Style", "Palatino Linotype", Palatino, Georgia, serif;
  --night: #261d33;
  --ink: #33283f;
  --paper: #fbf5e9;
  --rule: #e2d5bf;
  --lantern: #ffd04d;
}

.game {
  display: grid;
  grid-template: auto minmax(0, 1fr) / minmax(0, 1fr) 21.25rem;
  height: 100dvh;
  background: var(--paper);
  color: var(--ink);
}

.masthead {
  grid-column: 1 / -1;
  display: flex;
  flex-wrap: wrap;
  align-items: center;
  gap: 0.25rem 1rem;
  min-height: 3.75rem;
  padding: 0.5rem 1.25rem;
  background: var(--night);
  color: var(--paper);
}

.masthead h1 { margin: 0 auto 0 0; font-size: 1.45rem; font-style: italic; font-weight: 400 }
.masthead button { border: 1px solid #fff3; border-radius: 2rem; background: none; box-shadow: none; color: inherit }
.masthead button:hover { background: #fff2 }
.masthead button:focus-visible { outline-color: var(--lantern) }

/* Each room's button is a little archway. */
.rooms { display: flex; gap: 0.3rem }
.rooms button { width: 2rem; min-width: 0; padding: 0.2rem 0 0; border-radius: 1rem 1rem 0.2rem 0.2rem }
.masthead nav button[aria-current] { background: var(--paper); color: var(--night) }
.masthead .rooms button.solved { background: var(--lantern); color: var(--night) }
.masthead .rooms button.solved[aria-current] { box-shadow: 0 0 0 2px var(--night), 0 0 0 3px var(--paper) }

.new-rooms { display: flex; gap: 0.3rem }

.stage { position: relative; min-height: 0; padding: 0; background: var(--night) }
.stage canvas { position: absolute; width: 100%; height: 100% }
#view, #model { cursor: grab; touch-action: none; user-select: none }
#view:active, #model:active { cursor: grabbing }

.coach {
  position: absolute;
  inset: auto 0.5rem 4rem;
  width: fit-content;
  margin: 0 auto;
  padding: 0.3rem 0.9rem;
  border-radius: 1rem;
  background: #fbf5e9e6;
  font-size: 0.8125rem;
  pointer-events: none;
}

.damage {
  position: absolute;
  inset: 0.5rem 0.5rem auto;
  display: flex;
  align-items: center;
  gap: 0.5rem;
  width: fit-content;
  margin: 0 auto;
  padding: 0.6rem 0.6rem 0.6rem 1rem;
  border: 2px solid var(--primary-text);
  border-radius: 0.6rem;
  background: var(--paper);
}

.damage p { margin: 0 }

/* A toast lies over the view, clear of the notebook's buttons. */
.toasts { --toasts-inset: auto auto 7rem 1rem }

.actions {
  position: absolute;
  inset: auto 0 1rem;
  display: flex;
  justify-content: center;
  gap: 0.5rem;
  pointer-events: none;
}

.actions button { padding-inline: 1rem; border: 0; border-radius: 2rem; background: #261d33e6; color: var(--paper); pointer-events: auto }
.actions button:hover { background: #463659 }
.actions kbd { border: 0; background: none; box-shadow: none; color: var(--lantern) }
.drop { width: 0.85rem; height: 0.85rem; border-radius: 0 50% 50%; rotate: 45deg }

.notebook { display: flex; flex-direction: column; gap: 0.6rem; padding: 1rem 1.25rem; overflow-y: auto }
.game h2 { margin: 0; font: 400 1.6rem/1.2 var(--font-heading) }
.eyebrow { margin: 0; color: var(--primary-text); font-size: 0.7rem; font-weight: 700; letter-spacing: 0.12em; text-transform: uppercase }
.hint { margin: 0; font-size: 0.875rem; line-height: 1.45 }
.share { display: flex; gap: 0.4rem }
.share input { flex: 1; width: 0; min-width: 0; font-size: 0.75rem }
.prompt { min-height: 2.6em; margin: 0; font-size: 0.8125rem; font-style: italic; line-height: 1.3; text-align: center; align-content: center }
.prompt.misfit { color: var(--primary-text) }

.tapes { margin: 0; padding: 0; border-top: 1px solid var(--rule); outline: none; font-size: 0.875rem; list-style: none }
.tapes li { display: flex; align-items: center; gap: 0.5rem; min-height: 2.3rem; margin: 0; border-bottom: 1px solid var(--rule) }
.tapes .pair { flex: 1; font-weight: 600 }
.tapes .spare { flex: 1; align-self: stretch; color: #75687f; text-align: start }
.tapes .spare[aria-pressed="true"] { background: none; color: var(--ink); font-weight: 600 }
.tape-chip { display: grid; flex: none; place-items: center; width: 1.4rem; height: 1.4rem; border-radius: 50%; color: white; font-size: 0.75rem; font-weight: 700 }
/* The main button stays in view when its panel has to scroll, and the focus is scrolled clear of it. */
.notebook { scroll-padding-bottom: 3.75rem }
.notebook > .primary { flex: none; margin-top: auto }
.notebook > .primary:enabled { position: sticky; bottom: 0 }

.floors { display: grid; grid-template-columns: repeat(9, minmax(0, 1fr)); gap: 2px }
.floors button { display: grid; justify-items: center; padding: 0.3rem 0 0.1rem; border-radius: 0.4rem; font-size: 0.75rem }
.floors button[aria-pressed="true"] { background: var(--lantern); color: var(--ink); font-weight: 700 }
.floors .thumbnail { width: 1.6rem; height: 1.6rem }
.set-aside { margin: 0; color: var(--primary-text); font-size: 0.8125rem; line-height: 1.3 }
/* While it's empty it takes no room, but stays for a screen reader to watch. */
.set-aside:empty { position: absolute }
.switches { display: flex; flex-wrap: wrap; gap: 0.3rem 1rem; font-size: 0.875rem }
.switches label { margin: 0 }
.workshop p.share { flex: none; align-items: center; min-height: 2.25rem; margin: 0; font-size: 0.8125rem }
.workshop .choices { position: static; flex: none }
.workshop .choices button { flex: auto }

/* It has room for a wrong answer's pictures from the start, so its size doesn't give the verdict away. */
dialog.verdict {
  display: grid;
  grid-template: "stand findings" minmax(0, 1fr) "stand choices" auto / minmax(0, 1fr) clamp(23rem, 48%, 37rem);
  gap: 0;
  width: min(78rem, 100vw - 1.5rem);
  max-width: none;
  height: min(47rem, 100dvh - 1.5rem);
  max-height: none;
  padding: 0;
  border: 0;
}

dialog.help { width: min(38rem, 100vw - 1.5rem); max-width: none; line-height: 1.5 }
.help h2 + p { margin-top: 0 }
.help li + li { margin-top: 0.5rem }
.keys { display: grid; grid-template-columns: repeat(auto-fit, minmax(14rem, 1fr)); gap: 0 2rem }
.keys dl { margin: 0 }

dialog.surprise { display: flex; flex-direction: column; gap: 0.6rem; width: min(28rem, 100vw - 1.5rem); max-width: none }
.surprise > * { flex: none; margin-block: 0 }
.surprise .choices { position: static }
.difficulty { display: grid; justify-content: start; gap: 0.1rem; height: auto; margin: 0; padding: 0.7rem 1rem; text-align: start; white-space: normal }
.difficulty span { font-weight: 400 }

.thumbnail { flex: none; width: 3rem; height: 3rem }

/* The list scrolls by itself, so that the button below it never covers a row. */
dialog.my-rooms { display: flex; flex-direction: column; gap: 0.75rem; width: min(36rem, 100vw - 1.5rem); max-width: none }
.my-rooms > * { margin-block: 0 }
.my-rooms .list { min-height: 0; padding-inline: 0.25rem; outline: none; overflow-y: auto }
.my-rooms li > div { flex: 1; min-width: 0 }
.my-rooms small { white-space: normal }
.game .confirm h2 { margin-bottom: 0.75rem }

dialog { background: var(--paper); color: var(--ink) }
dialog::backdrop { background: #140e1ed9 }

.stand { grid-area: stand; position: relative; display: grid; grid-template: minmax(0, 1fr) auto / minmax(0, 1fr); margin: 0; background: radial-gradient(#54426e, var(--night) 80%) }
.stand canvas { width: 100%; height: 100% }
.stand canvas:focus-visible { outline: 2px solid var(--lantern); outline-offset: -0.5rem }
.scrubber { display: flex; align-items: center; gap: 0.75rem; padding: 0 15% 0.75rem; color: var(--paper); font-size: 0.8125rem }
.scrubber input { flex: 1; min-width: 0; accent-color: var(--lantern) }

.findings { grid-area: findings; display: flex; flex-direction: column; gap: 1rem; margin: 0; padding: 1.5rem 1.5rem 0.25rem; overflow-y: auto }
.outcome p { margin: 0.6rem 0 0; line-height: 1.5 }
.findings > * { flex: none }
.comparison { display: grid; grid-template-columns: 1fr 1fr; gap: 0.5rem }
.comparison figure { min-width: 0; margin: 0 }
.comparison canvas { display: block; width: 100%; height: auto; border-radius: 0.4rem }
.comparison figcaption { margin-top: 0.3rem; font-size: 0.75rem; text-align: center }
.choices { position: sticky; bottom: 0; display: flex; justify-content: end; gap: 0.5rem; margin-top: auto }
.verdict .choices { grid-area: choices; margin: 0; padding: 0.75rem 1.5rem 1.5rem }

@media (hover: none) {
  .actions kbd, .coach span, .keys { display: none }
}

@media (max-width: 52rem) and (orientation: portrait), (max-width: 38rem) {
  .game { grid-template: auto min(100vw, 55dvh) 1fr / minmax(0, 1fr); height: auto; min-height: 100dvh }
  .masthead { padding-inline: 0.75rem }
  .masthead h1 { font-size: 1.15rem }
  .rooms { order: 1; width: 100% }
  .new-rooms { order: 2; width: 100% }
  .rooms button, .new-rooms button { flex: 1 }
  .new-rooms button { padding-inline: 0.25rem }
  .actions { justify-content: start; inset: auto 0.5rem 0.5rem }
  .actions kbd { display: none }
  .coach { inset: 0.5rem 0.5rem auto }
  .toasts { --toasts-inset: 0.5rem auto auto 1rem }
  dialog.verdict { grid-template: "stand" 42% "findings" minmax(0, 1fr) "choices" auto / minmax(0, 1fr); height: calc(100dvh - 1.5rem) }
  /* The model gives way to the pictures, as far as it can. */
  dialog.verdict:has(.comparison) { grid-template-rows: minmax(min(14rem, 42%), 1fr) auto auto }
  .findings { gap: 0.6rem; padding: 1rem 1rem 0.25rem }
  .verdict .choices { padding: 0.5rem 1rem 0.75rem }
}

/* A high-contrast theme takes away the backgrounds that show a state, so these use its own colors. */
@media (forced-colors: active) {
  .masthead nav button[aria-current],
  .masthead .rooms button.solved[aria-current],
  .floors button[aria-pressed="true"],
  .tapes .spare[aria-pressed="true"] { background: Highlight; box-shadow: none; color: HighlightText }
  .masthead button:focus-visible { outline-color: Highlight }
  .rooms button { gap: 0 }
  .rooms .solved::after { content: "✓" }
  .drop, .tape-chip { forced-color-adjust: none }
}
