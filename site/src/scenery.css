.cobbles { fill: #5a6379 }
.stones { fill: none; stroke: #656f86; stroke-width: 10; stroke-linecap: round }

.puddle { fill: var(--puddle) }
.ripples { fill: none; stroke: var(--water); stroke-width: 2.5; stroke-linecap: round; opacity: .55 }

.shelter { fill: #c99555 }
.poles { fill: none; stroke: #5c3a1e; stroke-width: 4; stroke-linecap: round }
.shade { fill: #5c3a1e; opacity: .3 }
.cloth { fill: var(--marigold) }
.stripes { fill: var(--cream) }

.paint-0 { --wall: #47395c; --roof: #2f2944 }
.paint-1 { --wall: #33485f; --roof: #263349 }
.paint-2 { --wall: #533a48; --roof: #382a3a }
.paint-3 { --wall: #3b4166; --roof: #2a2f4d }
.wall { fill: var(--wall) }
.roof { fill: var(--roof) }
.door, .window { fill: var(--ink) }
.window.lit { fill: var(--lamplight); opacity: .75 }

.hall { fill: #177a63; stroke: #7fe0bf; stroke-width: 3 }
.clock { fill: var(--cream) }
.hands { fill: none; stroke: var(--ink); stroke-width: 2.5; stroke-linecap: round }
.doors { fill: var(--lamplight) }
.station text { fill: var(--cream); font-size: 17px }

@media (prefers-reduced-motion: no-preference) {
  .canopy { transform-origin: 0 -40px; animation: unroll .22s ease-out }
}

@keyframes unroll { from { scale: 1 .1 } }
