@import "stet/look";
@import "./race_layout.css";

@palette { color: #b45309; gray: warm }

:root {
  --font-heading: "Iowan Old Style", "Palatino Linotype", Palatino, Georgia, "DejaVu Serif", serif;
  --font-size: 15px;
  --radius: 10px;
  --background: light-dark(#fbf5e9, #171310);
  --gold: #f6c445;
  --outline: #2d1b12;
}

.cloak-red { --cloak: #dc4437 }
.cloak-blue { --cloak: #3379dd }
.cloak-green { --cloak: #199473 }
.cloak-yellow { --cloak: #eba310 }
.cloak-purple { --cloak: #8455d6 }
.cloak-pink { --cloak: #ee74b0 }

.brand { --figure-size: 1.9rem; font-family: var(--font-heading) }
.wide-dialog { width: 42rem }
h2 { font-family: var(--font-heading) }
.large { width: 100%; min-height: 2.75rem; font-size: 1rem; white-space: normal }
.card.stack { --gap: .75rem }
.party > li { align-items: center; flex-wrap: nowrap; gap: .6rem }
.party small { white-space: normal }

/* A name can be one long word. */
h1, h2, p, .large, .party li > div { overflow-wrap: anywhere }

.with-aside { display: grid; grid-template-columns: minmax(0, 1fr); gap: 1rem; align-items: start }

@media (min-width: 60rem) {
  .with-aside { grid-template-columns: minmax(0, 1fr) 22rem }
}

.sign-in { width: 100%; max-width: 24rem; margin-inline: auto }
.signed-out { visibility: hidden }
.sign-in-again { width: 26rem; border: 0; background: none; box-shadow: none }
.sign-in-again[open] { display: grid; gap: 1rem }
.sign-in-again > .row { order: -1 }
.sign-in-again::backdrop { background: var(--background) }
fieldset[name=code] { display: contents }
