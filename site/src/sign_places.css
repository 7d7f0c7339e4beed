.vacant, .plus { fill: none; stroke: var(--muted-foreground); stroke-width: 3; stroke-linecap: round }
.vacant { stroke-dasharray: 5 7; opacity: .6 }

/* They fill the map's margin, which is 62% of a cell, and stay large enough for a finger. */
.places { --depth: max(62% / var(--side), 1.5rem); position: absolute; display: flex }
.places[aria-orientation=horizontal] { bottom: 100%; width: 100%; height: var(--depth) }
.places[aria-orientation=vertical] { top: 0; right: 100%; flex-direction: column; width: var(--depth); height: 100% }

button { flex: 1; min-width: 0; min-height: 0; padding: 0; border-radius: 6px; background: none; cursor: pointer }
button:focus-visible { outline: 3px solid white; outline-offset: -2px }

@media (hover: hover) {
  button:hover { background: #ffffff24 }
}
