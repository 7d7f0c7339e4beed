polyline { fill: none; stroke-linecap: round; stroke-linejoin: round }
.casing { stroke: var(--ink); stroke-width: 8 }
.track { stroke-width: 5.5 }
.gone circle { stroke: var(--ink); stroke-width: 3 }
.gone :global(text) { fill: var(--ink); font-size: 34px }
.splash { fill: none; stroke: white; stroke-width: 4; opacity: 0 }

@media (prefers-reduced-motion: no-preference) {
  .stride { animation: stride .2s ease-in-out infinite alternate }
  .splash { transform-origin: 0 38px; animation: splash .4s ease-out }
}

@keyframes stride { from { rotate: -7deg } to { rotate: 7deg; translate: 0 -7px } }
@keyframes splash { from { scale: .3; opacity: 1 } }
