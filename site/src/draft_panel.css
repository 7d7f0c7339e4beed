h2 { margin: 0; font-size: 1.45rem; color: var(--cream) }
p { margin: 0 }

.report {
  display: grid;
  grid-template-columns: 1.1rem 1fr;
  gap: .5rem;
  align-items: center;
  height: 3.5rem;
  padding-inline: .65rem .4rem;
  border: 1px solid var(--border);
  border-radius: var(--radius);
  background: var(--card);
  color: var(--cream);
  line-height: 1.2;
}

.fair { border-color: var(--met); color: var(--met) }
.ringed { color: var(--worst); stroke-width: 3.5 }
.remark { color: var(--lamplight); font-size: .85rem }

/* Most checks are over before they could be read, and shouldn't flash. */
.pending .spinner, .pending .verdict { color: var(--muted-foreground); animation: appear .2s .2s backwards }
@keyframes appear { from { opacity: .01 } }
.row > button:disabled, .sharing button:disabled { transition: opacity .2s .2s }

.sharing { display: grid; grid-template-columns: 1fr 1fr; gap: .5rem }
.address { grid-column: 1 / -1; width: 100%; height: 2.75rem }
input.address { border-style: solid }
p.address { display: grid; place-items: center; border: 1px dashed var(--border); border-radius: var(--radius); color: var(--muted-foreground); font-size: .85rem }

.brushes, .sizes { display: grid; grid-template-columns: repeat(5, minmax(0, 1fr)) }
.brushes { gap: .25rem }
.brushes .plot { flex-direction: column; gap: .15rem; height: auto; padding: .35rem 0 .2rem; font-size: .78rem }
.sizes button { padding-inline: 0 }

.advice { color: var(--prose) }
.advice strong { color: var(--foreground) }

@media (max-width: 52rem) {
  h2 { font-size: 1.1rem }
  .verdict { font-size: .9rem }
}
