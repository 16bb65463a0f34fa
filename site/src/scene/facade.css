.wall { fill: hsl(var(--hue) 27% 29%) }
.trim { fill: hsl(var(--hue) 22% 39%) }
.shade { fill: #100e2a; opacity: 0.26 }
.mortar { stroke: #100e2a; opacity: 0.13 }
.door { fill: #1d1a3a }
.panels { fill: none; stroke: hsl(var(--hue) 22% 33%); stroke-width: 2 }
.silhouette { fill: #0f0e28 }

.rods, .bicycle {
  fill: none;
  stroke: #0f0e28;
  stroke-width: 3;
  stroke-linecap: round;
  stroke-linejoin: round;
}

.balcony { fill: #dcd0d6 }
.balcony .recess { fill: #100e2a; opacity: 0.5 }
.balcony .bars { stroke: #b5a9bd; stroke-width: 14; stroke-dasharray: 2.5 5.96 }
