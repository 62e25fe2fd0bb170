/* A reversed column stays scrolled to its end as it grows. */
.remarks { display: flex; flex-direction: column-reverse; width: 100%; max-height: 13rem; overflow-y: auto; overflow-wrap: anywhere }
.remarks p { margin: 0 0 .35rem }
strong { color: color-mix(in srgb, var(--cloak, gray) 65%, var(--foreground)) }
form { flex-wrap: nowrap; align-items: start; width: 100% }
form > div { flex: 1; min-width: 0 }
