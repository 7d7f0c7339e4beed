.brush { min-height: 2.75rem; padding-inline: .45rem .65rem; border: 2px solid var(--border); background: var(--card) }
.brush[aria-pressed=true] { border-color: var(--cream) }
.brush svg { width: 1.75rem; height: 1.75rem }

/* If these don't fit beside the brushes, they move down together, and keep to the far side. */
.history { display: flex; margin-left: auto }
