.outcome { display: grid; gap: .6rem; justify-items: center; border-color: var(--gold); background: var(--warning-soft); text-align: center }
.outcome > * { margin: 0 }
.outcome h2 { font-size: 1.6rem; overflow-wrap: anywhere }
.podium { --figure-size: 5rem; display: flex; flex-wrap: wrap; justify-content: center }
.outcome :global(dialog) { text-align: start }

@media (prefers-reduced-motion: no-preference) {
  .podium { animation: cheer .35s ease-out 6 alternate }
}

@keyframes cheer { to { translate: 0 -.6rem } }
