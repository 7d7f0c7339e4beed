h3 { display: flex; align-items: center; gap: .5rem; margin: 0 0 .5rem; font-size: 1.1rem }
h3 small { margin-left: auto; font: .85rem var(--font-sans); color: var(--muted-foreground) }
p { margin: 0 }

.levels { display: grid; grid-template-columns: repeat(10, 1fr); gap: .375rem }

a {
  display: grid;
  place-items: center;
  height: 2.75rem;
  border-radius: 7px;
  background: #35425f;
  color: white;
  font-weight: 600;
  text-decoration: none;
}

.make { display: flex; justify-content: center; gap: .5rem }

a:hover { filter: brightness(1.2) }
a[aria-current] { box-shadow: 0 0 0 2px var(--card), 0 0 0 4px var(--water) }

/* A solved level gets a little awning. */
a.solved {
  padding-top: .5rem;
  background: repeating-linear-gradient(90deg, var(--marigold) 0 20%, var(--cream) 0 40%) top / 100% 28% no-repeat #c99555;
  color: var(--ink);
}

@media (max-width: 30rem) {
  .levels { grid-template-columns: repeat(5, 1fr) }
}
