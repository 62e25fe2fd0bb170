@import "stet/look";

@palette { color: #b45309; gray: warm }

:root {
  --font-heading: "Iowan Old Style", "Palatino Linotype", Palatino, Georgia, "DejaVu Serif", serif;
  --font-size: 15px;
  --radius: 10px;
  --background: light-dark(#fbf5e9, #171310);
  --gold: #f6c445;
  --outline: #2d1b12;
}

.cloak-red { --cloak: #dc4437 }
.cloak-blue { --cloak: #3379dd }
.cloak-green { --cloak: #199473 }
.cloak-yellow { --cloak: #eba310 }
.cloak-purple { --cloak: #8455d6 }
.cloak-pink { --cloak: #ee74b0 }

.brand { --figure-size: 1.9rem; font-family: var(--font-heading) }
.wide-dialog { width: 42rem }
h2 { font-family: var(--font-heading) }
.large { width: 100%; min-height: 2.75rem; font-size: 1rem; white-space: normal }
.card.stack { --gap: .75rem }
.party > li { align-items: center; flex-wrap: nowrap; gap: .6rem }
.party small { white-space: normal }

/* A name can be one long word. */
h1, h2, p, .large, .party li > div { overflow-wrap: anywhere }

.with-aside { display: grid; grid-template-columns: minmax(0, 1fr); gap: 1rem; align-items: start }

@media (min-width: 60rem) {
  .with-aside { grid-template-columns: minmax(0, 1fr) 22rem }
}

/* The card for a turn or a camp, which is `mine` while it's waiting for the player. */
.pinned.mine { border-color: var(--primary); box-shadow: 0 0 0 3px color-mix(in srgb, var(--gold) 55%, transparent) }

@media (width < 60rem) or (height < 48rem) {
  .card.pinned { --gap: .3rem; padding: .5rem .75rem }
}

/* In one column, that card stays in the window: at its foot over the board, and at its head over the
   talk, where a keyboard won't cover it. In a very short window it would leave no room for those. */
@media (width < 60rem) and (height >= 30rem) {
  .card.pinned { position: sticky; inset-block: var(--pinned-top, 3.5rem) 0; z-index: 1 }
  .pinned:not(.mine) { box-shadow: 0 0 1rem #0004 }

  /* Stet's notices would cover it at the foot of the window, so they get a strip at the top. The
     room that Stet leaves for them below the page would push it up under that. */
  body:has(.pinned) { --notices-inset: .25rem auto; --notices-height: 7.5rem; padding-bottom: 0 !important }
  body:has(> #notices p) { --pinned-top: 8rem }
  #notices { inset-block: var(--notices-inset, auto 1rem); max-height: var(--notices-height, 50vh) }
}

/* In two columns, they keep to the board's side. */
@media (width >= 60rem) {
  body:has(.pinned) { --notices-inset: 1rem calc(max(0px, 50% - 38rem) + 25rem) }
  #notices { inset-inline: var(--notices-inset, 1rem) }
}

.sign-in { width: 100%; max-width: 24rem; margin-inline: auto }
.signed-out { visibility: hidden }
.sign-in-again { width: 26rem; border: 0; background: none; box-shadow: none }
.sign-in-again[open] { display: grid; gap: 1rem }
.sign-in-again > .row { order: -1 }
.sign-in-again::backdrop { background: var(--background) }
fieldset[name=code] { display: contents }
