/* The heading takes one line, to leave the board as much room as it can. */
hgroup { display: flex; flex-wrap: wrap; align-items: baseline; gap: 0 1rem }
h1 { font-size: 1.5rem }

@media (min-width: 60rem) {
  hgroup { margin-block: -.75rem }
}
