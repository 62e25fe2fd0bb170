/* The heading takes one line, to leave the board as much room as it can. */
hgroup { display: flex; flex-wrap: wrap; align-items: baseline; gap: 0 1rem }
h1 { font-size: 1.5rem }

/* The lobby and the road each say which of their parts goes in which area. */
.parts { display: flex; flex-wrap: wrap; gap: 1rem; align-items: start }
.talk { grid-area: talk; order: 2; flex: 1 19rem; min-width: 0 }

@media (min-width: 60rem) {
  hgroup { margin-block: -.75rem }
  .parts { display: grid; grid-template: "main side" auto "main talk" 1fr / minmax(0, 1fr) 22rem }
  .on-road { grid-template: "main main side" auto "talk story side" 1fr / minmax(0, 1fr) minmax(0, 1fr) 22rem }
}

.alert { max-width: none }
.legs button { padding-inline: .4rem }
