.floors { display: grid; grid-template-columns: repeat(9, minmax(0, 1fr)); gap: 2px }
.floors button { display: grid; justify-items: center; padding: 0.3rem 0 0.1rem; border-radius: 0.4rem; font-size: 0.75rem }
.floors button[aria-pressed="true"] { background: var(--lantern); color: var(--ink); font-weight: 700 }
.floors :global(.thumbnail) { width: 1.6rem; height: 1.6rem }

.set-aside { margin: 0; color: var(--primary-text); font-size: 0.8125rem; line-height: 1.3 }
/* While it's empty it takes no room, but stays for a screen reader to watch. */
.set-aside:empty { position: absolute }

.switches { display: flex; flex-wrap: wrap; gap: 0.3rem 1rem; font-size: 0.875rem }
.switches label { margin: 0 }

/* It takes the place of the link, at the same height. */
.no-link { display: flex; flex: none; align-items: center; min-height: 2.25rem; margin: 0; font-size: 0.8125rem }

.workshop .choices { flex: none }
.workshop .choices button { flex: auto }

/* A high-contrast theme takes away the backgrounds that show a state, so this uses its own colors. */
@media (forced-colors: active) {
  .floors button[aria-pressed="true"] { background: Highlight; box-shadow: none; color: HighlightText }
}
