.no-races { --figure-size: 5rem }
.race { flex-wrap: nowrap; color: inherit; text-decoration: none }
.race:hover { border-color: var(--primary) }
