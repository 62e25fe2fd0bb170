/* The heading takes one line, to leave the board as much room as it can. */
hgroup { display: flex; flex-wrap: wrap; align-items: baseline; gap: 0 1rem }
h1 { font-size: 1.5rem }

/* The lobby and the road each say which of their parts goes in which area. */
.parts { gap: 1rem; align-items: start }
.talk { grid-area: talk; order: 2; flex: 1 19rem; min-width: 0 }

@media (min-width: 60rem) {
  hgroup { margin-block: -.75rem }
  .parts { display: grid; grid-template: "main side" auto "main talk" 1fr / minmax(0, 1fr) 22rem }
  .on-road { grid-template: "main main side" auto "talk story side" 1fr / minmax(0, 1fr) minmax(0, 1fr) 22rem }
}

header ~ :global(.alert) { max-width: none }

/* In a short window, the heading and the notices leave as much room as they can for the turn. */
@media (height < 48rem) {
  :global(main):has(> .parts) { --row-gap: .4rem; padding-block: .4rem }
  :is(header, :global(.alert)):has(~ .parts) { gap: .25rem .5rem; margin-block: 0 .3rem }
  header:has(~ .parts) hgroup { margin-block: 0 }
  header:has(~ .parts) h1 { font-size: 1.05rem }
  header:has(~ .parts) p, header ~ :global(.alert) { font-size: .85rem; line-height: 1.25 }
  header ~ :global(.alert) { padding-block: .25rem }
}

/* A pinned card can't leave its parent, so in one column that has to hold the heading and the
   notices too. However tall those are, the card can then rise over them. The lobby is laid out
   in the same way, or a remark that's being typed would jump out of sight at the start. */
@media (width < 60rem) {
  :global(main):has(> .parts) { display: flex; flex-wrap: wrap; gap: var(--row-gap, 1rem) 1rem; align-items: start; align-content: start }
  :global(.shell):has(.parts) { padding-bottom: 0 } /* It has to reach the page's foot as well. */
  .parts { display: contents }
  :is(header, :global(.alert)):has(~ .parts) { order: -2; width: 100%; margin: 0 }
}
