circle { fill: var(--met); stroke: var(--ink); stroke-width: 2.5; transition: fill .2s }
path { fill: none; stroke: var(--ink); stroke-width: 3; stroke-linecap: round; stroke-linejoin: round }
.broken circle { fill: var(--broken) }
.broken path { stroke: white }
