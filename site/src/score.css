section.panel { padding: 0.6rem }
svg { display: block; width: 100% }

.bar rect { fill: #ffffff08; transition: fill 0.25s }
.bar.current rect { fill: #8f88ff3d }
.bar text { text-anchor: middle }

.symbol { fill: var(--faded); font-size: 12px }
.reached .symbol, .current .symbol { fill: var(--paper); font-weight: 700 }
.star { fill: var(--ball); font-size: 13px }

.note rect { fill: var(--lamp); transition: width 0.6s }
.note text { fill: #48220f; font-size: 12px; font-weight: 700 }
