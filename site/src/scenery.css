.grass { fill: light-dark(#a9c67c, #3c5639) }
.tuft { fill: none; stroke: light-dark(#8fb064, #4c6b46); stroke-width: 2; stroke-linecap: round }
.flower { fill: light-dark(#fff8e1, #8fa57c) }
.leaves { fill: light-dark(#4f8250, #243d2b) }
.timber { fill: #7a4d2a }

.dungeon { fill: #33284a }
.wall { fill: #6b6180 }
.mortar { fill: none; stroke: #0003; stroke-width: 2 }
.gate { fill: #1c1529; stroke: #9a90ad; stroke-width: 9 }
.glow { fill: #ffb347; opacity: .12 }
.flame { fill: #ffc247 }

.lane { fill: none; stroke: light-dark(#d9bd8a, #8b7550); stroke-width: 34; stroke-linecap: round }
.tunnel { stroke: #4e4368; stroke-width: 36 }
.space { fill: light-dark(#f3e2b9, #b39c70); stroke: light-dark(#bd9c62, #6f5b3a); stroke-width: 3 }
.indoors .space { fill: #675b85; stroke: #251c38 }
.cottage { stroke: var(--outline); stroke-width: 1.8; stroke-linejoin: round }
text { fill: light-dark(#2f4420, #e3ecd0); font: 700 16px var(--font-heading); text-anchor: middle }
