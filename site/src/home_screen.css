.no-races { --figure-size: 5rem }
.race { flex-wrap: nowrap; color: inherit; text-decoration: none }
.race:hover { border-color: var(--primary) }
.race > :first-child { flex: 1; min-width: 0; overflow-wrap: anywhere }
.race h2, .race p { margin: 0 }
.crowd :global(svg) { display: inline; margin-inline: -.25rem }
