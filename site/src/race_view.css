.stage { padding: 0; overflow: hidden }
.pair { display: grid; grid-template-columns: repeat(auto-fit, minmax(min(19rem, 100%), 1fr)); gap: 1rem; align-items: start }
.caption { display: grid; align-items: center; min-height: 3.75rem; padding: .25rem 1rem; font-weight: 600 }

/* In one column, the player's buttons come straight after the board. */
@media (width < 60rem) {
  .with-aside > .stack { display: contents }
  .verdict { order: -1 }
  .story { order: 1 }
}
