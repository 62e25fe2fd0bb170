.mine { border-color: var(--primary); box-shadow: 0 0 0 3px color-mix(in srgb, var(--gold) 55%, transparent) }
.my-pack { gap: .25rem .75rem }
.pile { --figure-size: 1.4rem; display: flex; flex-wrap: wrap; padding-right: .75rem }
.pile :global(svg) { margin-right: -.75rem }

/* A name is never cut short, since its end may be the color that tells it from another. */
.marks { --figure-size: 1.7rem; display: grid; grid-template-columns: repeat(2, minmax(0, 1fr)); gap: .5rem; width: 100% }
.marks button { justify-content: start; width: 100%; height: auto; min-height: 2.6rem }
.marks span { overflow-wrap: anywhere; text-align: start; white-space: normal }

/* In one column, the card stays in the window: at its foot over the board, and at its head over the
   talk, where a keyboard won't cover it. In a very short window it would leave no room for those. */
@media (width < 60rem) and (height >= 30rem) {
  .card.turn { --gap: .4rem; position: sticky; inset-block: 3.5rem 0; z-index: 1; padding: .65rem .75rem }
  .turn:not(.mine) { box-shadow: 0 0 1rem #0004 }
  .marks { display: flex; flex-wrap: wrap; gap: .4rem }
  .marks button { flex: auto; width: auto; max-width: 100% }
}
