.main { grid-area: main }
.side { grid-area: side }
.story { grid-area: story; flex: 1 19rem; min-width: 0 }
.stage { padding: 0; overflow: hidden }
.caption { display: grid; align-items: center; min-height: 3.75rem; padding: .25rem 1rem; font-weight: 600 }

/* In one column, the player's buttons come straight after the board. */
@media (width < 60rem) {
  .main, .side { display: contents }
  .main > *, .side > :global(*) { width: 100% }
  .side > :global(.verdict) { order: -1 }
  .results { order: 1 }
  .story { order: 3 }
}
