[data-kind=best] { --color: var(--best) }
[data-kind=worst] { --color: var(--worst) }
[data-kind=shortcut] { --color: white }

polyline { fill: none; stroke-linecap: round; stroke-linejoin: round }
.casing { stroke: var(--ink); stroke-width: 12 }
.line { stroke: var(--color); stroke-width: 6 }
[data-kind=worst] .line { stroke-dasharray: 7 11 }

.drop path { fill: var(--color); stroke: var(--ink); stroke-width: 3 }
.drop text { fill: var(--ink); font-size: 20px }
