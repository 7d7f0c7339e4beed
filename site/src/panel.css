h2 { margin: 0; font-size: 1.45rem; color: var(--cream) }
p { margin: 0 }

.advice { display: grid; gap: 1rem; color: var(--prose) }
.advice strong { color: var(--foreground) }
.lesson { padding-left: .9rem; border-left: 3px solid var(--marigold); color: var(--cream) }

@media (max-width: 52rem) {
  hgroup { display: flex; flex-wrap: wrap; align-items: baseline; justify-content: space-between; gap: 0 .75rem }
  h2 { font-size: 1.1rem }
  .standing { font-size: .85rem }
  .lesson { order: -1 }
}
