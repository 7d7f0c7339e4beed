/* The board is as large as the window's height allows, with the panel beside it. */
.page {
  --board-width: clamp(20rem, (100dvh - 6.5rem) * .84, 50rem);
  --panel-width: 22rem;
  max-width: calc(var(--board-width) + var(--panel-width) + 5.5rem);
  margin-inline: auto;
  padding: 1rem 1.5rem;
  background: none;
  isolation: isolate;
}

header { display: flex; align-items: center; gap: .25rem; margin-bottom: 1rem }
h1 { display: flex; align-items: center; gap: .5em; margin: 0 auto 0 0; color: var(--cream); font-size: 1.75rem }
h1 img { width: 1.3em }

main {
  display: grid;
  grid-template-columns: minmax(0, var(--board-width)) var(--panel-width);
  gap: 2.5rem;
  align-items: start;
}

.alert { margin-bottom: 1rem }

.waiting {
  display: flex;
  grid-column: 1 / -1;
  align-items: center;
  justify-content: center;
  gap: .75rem;
  height: 60dvh;
  color: var(--muted-foreground);
}

@media (max-width: 52rem) {
  .page { max-width: 36rem; padding: .75rem }
  header { margin-bottom: .5rem }
  h1 { font-size: 1.25rem }
  main { grid-template-columns: minmax(0, 1fr); gap: .75rem }
}
