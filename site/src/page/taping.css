.prompt { min-height: 2.6em; margin: 0; font-size: 0.8125rem; font-style: italic; line-height: 1.3; text-align: center; align-content: center }
.prompt.misfit { color: var(--primary-text) }

.tapes .spare { flex: 1; align-self: stretch; color: #75687f; text-align: start }
.tapes .spare[aria-pressed="true"] { background: none; color: var(--ink); font-weight: 600 }

/* A high-contrast theme takes away the backgrounds that show a state, so this uses its own colors. */
@media (forced-colors: active) {
  .tapes .spare[aria-pressed="true"] { background: Highlight; box-shadow: none; color: HighlightText }
}
