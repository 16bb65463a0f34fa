.frame { fill: #100e2a; stroke: #ffffff26; stroke-width: 2 }
.pane { fill: #232650 }
.light { opacity: 0; transition: opacity 0.25s }
.curtains { fill: #363a70; transition: fill 0.25s }
.resident { fill: #191b3e; transition: fill 0.25s }

.name {
  fill: #c4c6ee;
  font: 700 27px var(--font-sans);
  text-anchor: middle;
  transition: fill 0.25s;
}

.octave { font-size: 13px; opacity: 0.75 }

.lit .light { opacity: 1; transition-duration: 0.08s }
.lit .curtains { fill: #f08f4a88 }
.lit .resident { fill: #8a4526 }
.lit .name { fill: #48220f }

.hum { fill: var(--lamp); font-size: 22px; opacity: 0 }

.chime {
  fill: #ffe9a822;
  stroke: #ffe9a8;
  stroke-width: 3;
  opacity: 0;
  transform-box: fill-box;
  transform-origin: center;
}

@media (prefers-reduced-motion: no-preference) {
  .hum { animation: drift 3.2s ease-out infinite }
  .chime { animation: chime 0.32s ease-out }
}

@keyframes drift {
  20% { opacity: 0.85 }
  to { opacity: 0; translate: 22px -46px }
}

@keyframes chime {
  from { opacity: 1; scale: 0.5 }
}
