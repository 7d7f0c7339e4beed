.spot { fill: var(--puddle) }

.initial { fill: var(--muted-foreground); font-size: 19px; font-weight: 400 }

@media (max-width: 30rem) {
  .initial { font-size: 28px }
}

.face { fill: #f1f6ff }
.count { fill: var(--ink); font-size: 31px }
.sign[data-verdict=met] rect { fill: var(--met) }
.sign[data-verdict=broken] rect { fill: var(--broken) }
.sign[data-verdict=broken] text { fill: white }
.cloth { fill: var(--marigold); stroke: var(--ink); stroke-width: 3; paint-order: stroke }
.stripes { fill: var(--cream) }
