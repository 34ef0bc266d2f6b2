text { text-anchor: middle; font-size: 13px }
.river { fill: none; stroke: #0f2740; stroke-width: 40 }
.water { fill: #4f82ae; font-style: italic; letter-spacing: 0.15em }
.green { fill: #10231f }
.road { stroke: #1c2837; stroke-width: 3; stroke-linecap: round }
.road.main { stroke: #233245; stroke-width: 11 }
.link { fill: #6b7f96 }
.yard { fill: var(--raised); stroke: #3b4f68; stroke-width: 1.5 }
.place { fill: var(--dim); font-weight: 700; letter-spacing: 0.18em; text-transform: uppercase }
.district { fill: var(--crew); font-size: 15px; opacity: 0.8 }
