.track { fill: none; stroke-width: 4; stroke-linecap: round; stroke-linejoin: round; filter: drop-shadow(0 0 1.5px var(--ink)) drop-shadow(0 0 1px var(--ink)) }
.gone { opacity: .45 }
.splash { fill: none; stroke: white; stroke-width: 4; opacity: 0 }

@media (prefers-reduced-motion: no-preference) {
  .stride { animation: stride .2s ease-in-out infinite alternate }
  .splash { transform-origin: 0 38px; animation: splash .4s ease-out }
}

@keyframes stride { from { rotate: -7deg } to { rotate: 7deg; translate: 0 -7px } }
@keyframes splash { from { scale: .3; opacity: 1 } }
