.board { display: block; width: 100%; height: auto }
.pointer { fill: #fff; stroke: var(--outline); stroke-width: 2; stroke-linejoin: round }
.planted { translate: -19px -40px }

@media (prefers-reduced-motion: no-preference) {
  .token { transition: transform .2s ease-in-out }
  .pointer { animation: bob .6s ease-in-out infinite alternate }
  .planted { animation: drop .6s ease-in }
}

@keyframes bob { to { translate: 0 -6px } }
@keyframes drop { from { translate: -19px -95px; opacity: 0 } }
