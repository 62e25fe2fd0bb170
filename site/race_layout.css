/* The layout of a race's screen, whose job is to keep the turn in sight. Every rule for that is
   here, and src/phone.tests measures the result. The views build the screen like this:

     main
       header.heading, and any .alert     game_screen.stet
       .parts
         .main, with .stage and .results  race_view.stet, or lobby_view.stet before the start
         .side, with .pinned or .verdict  likewise
         .story                           only on the road
         .talk

   `.pinned` is the card for a turn or a camp. It's `mine` while it's waiting for the player. */

:root { --side-width: 22rem }

.parts { gap: 1rem; align-items: start }
.parts > :is(.talk, .story) { min-width: 0 }
.pinned.mine { border-color: var(--primary); box-shadow: 0 0 0 3px color-mix(in srgb, var(--gold) 55%, transparent) }

/* The heading takes one line, to leave the board as much room as it can. */
.heading hgroup { display: flex; flex-wrap: wrap; align-items: baseline; gap: 0 1rem }
.heading h1 { font-size: 1.5rem }
.heading ~ .alert { max-width: none }

/* ## Two columns
   The turn is at the top of the side column, and scrolls with the page. */
@media (width >= 60rem) {
  .heading hgroup { margin-block: -.75rem }
  .parts { display: grid; grid-template: "main side" auto "main talk" 1fr / minmax(0, 1fr) var(--side-width) }
  .parts.on-road { grid-template: "main main side" auto "talk story side" 1fr / minmax(0, 1fr) minmax(0, 1fr) var(--side-width) }
  .parts > .main { grid-area: main }
  .parts > .side { grid-area: side }
  .parts > .story { grid-area: story }
  .parts > .talk { grid-area: talk }
}

/* ## Little room
   The heading, the alerts and the card itself are as low as they can be. */
@media (height < 48rem) {
  main:has(> .parts) { --row-gap: .4rem; padding-block: .4rem }
  :is(.heading, .alert):has(~ .parts) { gap: .25rem .5rem; margin-block: 0 .3rem }
  .heading:has(~ .parts) hgroup { margin-block: 0 }
  .heading:has(~ .parts) h1 { font-size: 1.05rem }
  .heading:has(~ .parts) p, .heading ~ .alert { font-size: .85rem; line-height: 1.25 }
  .heading ~ .alert { padding-block: .25rem }
}

@media (width < 60rem) or (height < 48rem) {
  .card.stack.pinned { --gap: .3rem; padding: .5rem .75rem }
  .turn .marks { --figure-size: 1.4rem; grid-template-columns: repeat(auto-fit, minmax(9rem, 1fr)); gap: .3rem; font-size: .875rem }
  .turn .marks button { min-height: 2.4rem; font-size: inherit }
  .turn .large { min-height: 2.5rem }
  .turn .muted { font-size: .8rem; line-height: 1.25 }
}

/* ## One column
   A pinned card can't leave its parent, so the boxes around it are dissolved, and `main` holds
   everything. However tall the heading and the alerts are, the card can then rise over them. The
   lobby is laid out in the same way, or a remark that's being typed would jump out of sight at the
   start. */
@media (width < 60rem) {
  main:has(> .parts) { display: flex; flex-wrap: wrap; gap: var(--row-gap, 1rem) 1rem; align-items: start; align-content: start }
  .shell:has(.parts) { padding-bottom: 0 } /* `main` has to reach the page's foot as well. */
  .parts, .on-road > :is(.main, .side) { display: contents }
  .parts > :is(.main, .side), .on-road > :is(.main, .side) > * { width: 100% }
  .parts > :is(.talk, .story) { flex: 1 19rem } /* They share a row if there's room. */

  /* From top to bottom. The board and then the side's cards have no order, so they come after the
     verdict, and a player's buttons are straight after the board. */
  :is(.heading, .alert):has(~ .parts) { order: -2; width: 100%; margin: 0 }
  .parts .verdict { order: -1 }
  .parts .results { order: 1 }
  .parts > .talk { order: 2 }
  .parts > .story { order: 3 }
}

/* The card stays in the window: at its foot over the board, and at its head over the talk, where a
   keyboard won't cover it. There it's below the page's header, which is within 3.5rem high. In a
   very short window it would leave no room for the rest. */
@media (width < 60rem) and (height >= 30rem) {
  .card.pinned { position: sticky; inset-block: var(--pinned-top, 3.5rem) 0; z-index: 1 }
  .pinned:not(.mine) { box-shadow: 0 0 1rem #0004 }
}

/* ## Stet's notices
   They're at the foot of the window, where they could cover the card. These rules move them by
   setting variables on the body, since a selector such as `body:has(.pinned) #notices` makes
   Chromium restyle the whole page. Each fallback is for a screen with no pinned card. */

/* In one column they get a strip at the top, and the card stops below that. The room that Stet
   leaves for them below the page would push the card up under the strip. */
@media (width < 60rem) and (height >= 30rem) {
  body:has(.pinned) { --notices-top-and-bottom: .25rem auto; --notices-height: 7.5rem; padding-bottom: 0 !important }
  body:has(> #notices p) { --pinned-top: 8rem }
  #notices { inset-block: var(--notices-top-and-bottom, auto 1rem); max-height: var(--notices-height, 50vh) }
}

/* In two columns they keep to the left of the side column. The look centers `main`, makes it up to
   76rem wide, and pads each side by up to 2.5rem. The last .5rem is a gap. */
@media (width >= 60rem) {
  body:has(.pinned) { --notices-left-and-right: 1rem calc(max(0px, 50% - 76rem / 2) + 2.5rem + var(--side-width) + .5rem) }
  #notices { inset-inline: var(--notices-left-and-right, 1rem) }
}
