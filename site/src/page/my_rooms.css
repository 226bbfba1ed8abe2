/* The list scrolls by itself, so that the button below it never covers a row. */
dialog.my-rooms { display: flex; flex-direction: column; gap: 0.75rem; width: min(36rem, 100vw - 1.5rem); max-width: none }
.my-rooms > :global(*) { margin-block: 0 }
.my-rooms .list { min-height: 0; padding-inline: 0.25rem; outline: none; overflow-y: auto }
.my-rooms li > div { flex: 1; min-width: 0 }
.my-rooms small { white-space: normal }
