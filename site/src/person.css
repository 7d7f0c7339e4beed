.person { --coat: #f1f6ff; --number: var(--ink) }
.person[data-verdict=met] { --coat: var(--met) }
.person[data-verdict=broken] { --coat: var(--broken); --number: white }

.coat { fill: var(--coat); stroke: var(--ink); stroke-width: 2.5; transition: fill .2s }
.person text { fill: var(--number); font-size: 38px }

.legs, .eyes { fill: none; stroke: var(--ink); stroke-linecap: round; stroke-linejoin: round }
.legs { stroke-width: 5 }
.eyes { stroke-width: 3 }
.hat { stroke: var(--ink); stroke-width: 2; stroke-linejoin: round }

.skin-0 { fill: #f7cfae }
.skin-1 { fill: #d9a06f }
.skin-2 { fill: #a46c47 }
