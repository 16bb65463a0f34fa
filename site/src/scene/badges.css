.mark { stroke: var(--ink); stroke-width: 2 }
.mark path { stroke-width: 3.5; stroke-linecap: round }
.extra { fill: var(--extra) }
.missing { fill: var(--missing) }
