.nightfall { transition: opacity 3s }
.star { fill: #fff6e0 }
.moon { fill: #fff0cb; transition: translate 3s ease-in-out }
.far-roofs { fill: #2c2560; opacity: 0.5 }
.near-roofs { fill: #251f4d }
.tree { fill: #171a38 }
.paving { fill: #191733 }
