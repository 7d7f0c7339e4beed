.board { position: relative; user-select: none; -webkit-user-select: none }

svg { display: block; width: 100%; overflow: visible }
.curb { fill: var(--ink) }

.over-cells { position: absolute; top: 0; left: 0 }

/* On a phone the map takes some of the page's padding, to keep its cells 32 pixels across. */
@media (max-width: 30rem) {
  .board { margin-inline: -.4rem }
}
