.rail { stroke: #7f8dae; stroke-width: 3 }
.sleepers { stroke: #44506e; stroke-width: 5; stroke-dasharray: 12 10 }
.body { fill: #177a63; stroke: #7fe0bf; stroke-width: 2 }
.wheel { fill: var(--ink); stroke: #7f8dae; stroke-width: 3 }
.window { fill: var(--lamplight) }
text { fill: white; font-size: 20px }

@media (prefers-reduced-motion: no-preference) {
  .train { animation: pull-in 1.4s cubic-bezier(.2, .7, .3, 1) }
  .passenger { animation: sit-down .3s ease-out }
}

@keyframes pull-in { from { translate: -300px; opacity: 0 } }
@keyframes sit-down { from { scale: 1.7; opacity: 0 } }
