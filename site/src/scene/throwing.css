.chalk { opacity: 0.55; transition: opacity 0.2s }
.chalk.chosen { opacity: 1 }
.chalk ellipse { fill: none; stroke: var(--paper); stroke-width: 2; stroke-dasharray: 16 3 7 3 }
.chalk text { fill: var(--paper); font: 600 17px var(--font-sans); text-anchor: middle }

.player { stroke-linecap: round; stroke-linejoin: round }
.legs { fill: none; stroke: #8f8fc4; stroke-width: 5 }
.coat { fill: #3fb8b0; stroke: #3fb8b0; stroke-width: 3 }
.sleeve { fill: none; stroke: #58cfc6; stroke-width: 6 }
.skin { fill: #d99c72 }
.hair { fill: #120f24 }
.scarf { fill: none; stroke: #f4674f; stroke-width: 5 }

.aim { fill: none; stroke: var(--ball); stroke-linecap: round }
.aim polyline { stroke-width: 4.5; stroke-dasharray: 0 12; opacity: 0.9 }
.aim.matches { stroke: #ffd95c }
.aim.matches polyline { stroke-width: 7 }
.passed { stroke-width: 3.5 }
.peak { stroke-width: 2.5 }

.ring { fill: #c9a8ff33; stroke: var(--hint); stroke-width: 4 }

.trail { fill: none; stroke: #9eeaff; stroke-linecap: round; stroke-linejoin: round; opacity: 0.3 }

.ripple {
  fill: none;
  stroke: var(--ball);
  stroke-width: 3;
  opacity: 0;
  transform-box: fill-box;
  transform-origin: center;
}

@media (prefers-reduced-motion: no-preference) {
  .player { transition: translate 0.25s ease-out }
  .ripple { animation: ripple 0.45s ease-out }
}

@keyframes ripple {
  from { opacity: 0.9; scale: 0.25 }
}
