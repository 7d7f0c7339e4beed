.solved { --gap: .75rem; padding: 1rem; border-color: var(--marigold) }
h3 { margin: 0; font-size: 1.3rem; color: var(--lamplight) }
.row > * { flex: auto }
