/* The casing lets a ring show on an awning's stripes as well as on a puddle. */
circle { fill: none }
.casing { stroke: var(--ink); stroke-width: 11 }
.ring { stroke: var(--worst); stroke-width: 6 }
