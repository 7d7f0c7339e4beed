.cells {
  display: grid;
  grid-template: repeat(var(--side), 1fr) / repeat(var(--side), 1fr);
  aspect-ratio: 1;
  touch-action: none;
  -webkit-tap-highlight-color: transparent;
}

button { min-width: 0; min-height: 0; padding: 0; border-radius: 11%; background: none; cursor: default }
button:focus-visible { outline: 3px solid white; outline-offset: -2px }
.markable { cursor: pointer }

@media (hover: hover) {
  .markable:hover { background: #ffffff24 }
}
