p, h3 { margin: 0 }
p { color: var(--prose) }
strong { color: var(--cream) }

.example { align-self: center; width: min(100%, 20rem) }
.example text { fill: var(--prose); font-size: 22px }
.rule { display: grid; grid-template-columns: 3.25rem 1fr; gap: 1rem; align-items: center }
