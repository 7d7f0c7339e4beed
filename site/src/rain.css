.rain { --fall: 1.5s; position: fixed; inset: 0; z-index: -1; overflow: hidden; opacity: .2; transition: opacity 1.5s }
[data-weather=shower] { --fall: 1.15s; opacity: .24 }
[data-weather=downpour] { --fall: .9s; opacity: .28 }
[data-weather=cloudburst] { --fall: .7s; opacity: .32 }
.over { opacity: 0 }

/* Each sheet slides by exactly one tile, so the loop has no seam. */
.rain::before, .rain::after {
  --tile: 480px;
  content: "";
  position: absolute;
  inset: calc(-1 * var(--tile)) -20vh 0;
  background: url(./rain.svg) 0 0 / var(--tile);
  transform: skewX(-10deg);
}

.rain::after { --tile: 290px; opacity: .6 }

@media (prefers-reduced-motion: no-preference) {
  .rain::before, .rain::after { animation: fall var(--fall) linear infinite }
}

@keyframes fall { to { transform: skewX(-10deg) translateY(var(--tile)) } }

.sunset {
  position: fixed;
  inset: 0;
  z-index: -1;
  background: radial-gradient(110% 95% at 85% 115%, #f5a62399, #d4567a55 40%, #6a4bb02b 70%, transparent);
  opacity: 0;
  transition: opacity 2s;
}

.shining { opacity: 1 }
