h2 { margin-bottom: .75rem }
small { display: block; margin-top: .5rem }
.standings :global(.who) { overflow-wrap: anywhere }

@media (width < 44rem) {
  .standings :global(:is(th, td)) { min-width: 0; padding-inline: .25rem }
}
