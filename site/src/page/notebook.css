.hint { margin: 0; font-size: 0.875rem; line-height: 1.45 }

/* The main button stays in view when the notebook has to scroll. */
.notebook > .primary { flex: none; margin-top: auto }
.notebook > .primary:enabled { position: sticky; bottom: 0 }
