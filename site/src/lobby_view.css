.race-code { padding: .3rem .9rem; border: 2px dashed var(--border); border-radius: var(--radius); font: 700 1.5rem ui-monospace, monospace; letter-spacing: .1em }
