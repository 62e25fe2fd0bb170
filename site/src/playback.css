.replay { flex-wrap: nowrap; padding: .6rem 1rem; border-top: 1px solid var(--border) }
.replay > :first-child { min-width: 6rem }
input { flex: 1; min-width: 0 }
