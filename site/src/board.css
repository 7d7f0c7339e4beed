.board { position: relative; user-select: none; -webkit-user-select: none }

svg { display: block; width: 100%; overflow: visible }
.curb { fill: var(--ink) }
.tiles { transition: opacity .8s }
.dimmed { opacity: .68 }

.over-cells { position: absolute; top: 0; right: 0 }
