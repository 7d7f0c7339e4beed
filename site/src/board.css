.board { position: relative; user-select: none; -webkit-user-select: none }

svg { display: block; width: 100%; overflow: visible }
.curb { fill: var(--ink) }

.over-cells { position: absolute; top: 0; right: 0 }
