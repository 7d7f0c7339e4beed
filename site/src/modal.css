.modal { width: min(36rem, 100vw - 1.5rem); max-width: none }
.stack { --gap: 1.1rem }
h2 { margin: 0; font-size: 1.45rem; color: var(--cream) }
