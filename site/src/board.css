.board { position: relative; user-select: none; -webkit-user-select: none }

svg { display: block; width: 100%; overflow: visible; font-weight: 700; text-anchor: middle }
svg :global(text) { dominant-baseline: central }
.curb { fill: var(--ink) }

.over-cells { position: absolute; top: 0; right: 0 }
