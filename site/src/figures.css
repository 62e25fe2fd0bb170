.figure { width: var(--figure-size, 2.25rem); height: var(--figure-size, 2.25rem); flex: none }

.traveler, .chest, .coin { stroke: var(--outline); stroke-width: 1.8; stroke-linejoin: round }
.coin { stroke: #8a5a0b; stroke-width: 1.4 }
.mirrored { scale: -1 1 }
.shadow { fill: #0004; stroke: none }
.ink { fill: var(--outline); stroke: none }
.cloak { fill: var(--cloak) }
.face { fill: #fbe7c6; stroke-width: 1.2 }
.leather { fill: #8a5a32 }
.wood { fill: #a4582a }
.gold { fill: var(--gold) }
.stamp { fill: #c98a12; stroke: none }
.mouth { fill: #4a0f1c }
.tongue { fill: #e8627c }
.bone { fill: #fffaf0; stroke-width: 1.2 }
text { fill: #fff; font: 700 20px var(--font-sans); text-anchor: middle; stroke-width: 2.5; paint-order: stroke }

@media (prefers-reduced-motion: no-preference) {
  .biting .lid { animation: chomp .28s .6s 3 }
}

@keyframes chomp { 50% { translate: 0 15px } }
