h2 { margin: 0; font-size: 1.45rem; color: var(--cream) }
p { margin: 0 }

.remark { min-height: 1lh; color: var(--lamplight); font-size: .9rem }

.brushes, .sizes { display: grid; grid-template-columns: repeat(5, minmax(0, 1fr)) }
.brushes { gap: .25rem }
.brushes .plot { flex-direction: column; gap: .15rem; height: auto; padding: .35rem 0 .2rem; font-size: .78rem }
.sizes button { padding-inline: 0 }

@media (max-width: 52rem) {
  h2 { font-size: 1.1rem }
}
