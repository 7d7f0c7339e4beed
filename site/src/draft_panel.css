h2 { margin: 0; font-size: 1.45rem; color: var(--cream) }
p { margin: 0 }

.verdict { display: flex; align-items: center; gap: .5rem; min-height: 2.75rem; padding: 0 .75rem; border: 1px solid var(--border); border-radius: var(--radius); background: var(--card); color: var(--cream); line-height: 1.2 }
.verdict > :first-child { flex: none }
.fair { border-color: var(--met); color: var(--met) }
.ring { color: var(--worst); stroke-width: 3.5 }

/* Most checks are over before they could be read, and shouldn't flash. */
.pending > * { color: var(--muted-foreground); animation: appear .2s .2s backwards }
@keyframes appear { from { opacity: .01 } }

.remark { min-height: 1lh; color: var(--lamplight); font-size: .9rem }

.brushes, .sizes { display: grid; grid-template-columns: repeat(5, minmax(0, 1fr)) }
.brushes { gap: .25rem }
.brushes .plot { flex-direction: column; gap: .15rem; height: auto; padding: .35rem 0 .2rem; font-size: .78rem }
.sizes button { padding-inline: 0 }

@media (max-width: 52rem) {
  h2 { font-size: 1.1rem }
}
