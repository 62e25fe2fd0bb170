.my-pack { gap: .25rem .75rem }
.pile { --figure-size: 1.4rem; display: flex; flex-wrap: wrap; padding-right: .75rem }
.pile :global(svg) { margin-right: -.75rem }

/* A name is never cut short, since its end may be the color that tells it from another. */
.marks { --figure-size: 1.7rem; display: grid; grid-template-columns: repeat(2, minmax(0, 1fr)); gap: .5rem; width: 100% }
.marks button { justify-content: start; gap: .25rem; width: 100%; height: auto; min-height: 2.6rem; padding: .1rem .4rem; line-height: 1.15 }
.marks span { overflow-wrap: anywhere; text-align: start; white-space: normal }
