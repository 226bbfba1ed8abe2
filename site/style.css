/* These are the styles that several views share. The rest are beside their views, in src/. */
@import "stet/look";

@palette { color: #b81d36; gray: warm }

:root {
  --font-heading: "Iowan Old Style", "Palatino Linotype", Palatino, Georgia, serif;
  --night: #261d33;
  --ink: #33283f;
  --paper: #fbf5e9;
  --rule: #e2d5bf;
  --lantern: #ffd04d;
}

.game h2 { margin: 0; font: 400 1.6rem/1.2 var(--font-heading) }
.eyebrow { margin: 0; color: var(--primary-text); font-size: 0.7rem; font-weight: 700; letter-spacing: 0.12em; text-transform: uppercase }

/* The room's view and the paper model are both dragged. */
#view, #model { cursor: grab; touch-action: none; user-select: none }
#view:active, #model:active { cursor: grabbing }

/* The notebook or the workshop. The focus is scrolled clear of a button at its foot. */
.panel { display: flex; flex-direction: column; gap: 0.6rem; padding: 1rem 1.25rem; overflow-y: auto; scroll-padding-bottom: 3.75rem }

/* The list of tapes under the plan, and the list of seams beside the model. */
.tapes { margin: 0; padding: 0; border-top: 1px solid var(--rule); outline: none; font-size: 0.875rem; list-style: none }
.tapes li { display: flex; align-items: center; gap: 0.5rem; min-height: 2.3rem; margin: 0; border-bottom: 1px solid var(--rule) }
.tapes .pair { flex: 1; font-weight: 600 }

/* The buttons at the foot of a dialog or a panel. Pinned ones stay in view while it scrolls. */
.choices { display: flex; justify-content: end; gap: 0.5rem; margin-top: auto }
.choices.pinned { position: sticky; bottom: 0 }

dialog { background: var(--paper); color: var(--ink) }
dialog::backdrop { background: #140e1ed9 }
.game .confirm h2 { margin-bottom: 0.75rem }

/* A toast lies over the view, clear of the notebook's buttons. */
.toasts { --toasts-inset: auto auto 7rem 1rem }

@media (max-width: 52rem) and (orientation: portrait), (max-width: 38rem) {
  .toasts { --toasts-inset: 0.5rem auto auto 1rem }
}
