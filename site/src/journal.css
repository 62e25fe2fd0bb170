.journal { --figure-size: 1.6rem; width: 100%; max-height: 19rem; overflow-y: auto }
h3 { margin-block: .9rem .2rem; color: var(--muted-foreground); font-size: .75rem; letter-spacing: .06em; text-transform: uppercase }
h3:first-child { margin-top: 0 }
.entry { display: flex; align-items: center; gap: .6rem; max-width: none; margin: 0; padding-block: .15rem }
bdi { padding-inline: .25em; border-bottom: 2px solid var(--cloak); border-radius: .25em; background: color-mix(in srgb, var(--cloak) 18%, transparent); color: var(--foreground) }

.party > li { padding: .35rem .5rem }
.party > [aria-current] { border-radius: var(--radius); background: var(--selected) }
.pack { --figure-size: 1.2rem; display: flex; align-items: center; gap: .35rem; font-weight: 700 }
