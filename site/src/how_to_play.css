.rules { display: grid; grid-template-columns: repeat(auto-fit, minmax(14rem, 1fr)); gap: 1.5rem; padding: 0; list-style: none; counter-reset: rule }
li { margin: 0; counter-increment: rule }
h3 { margin-bottom: .35rem; font-size: 1.1rem }
li h3::before { content: counter(rule) ". "; color: var(--primary-text) }
p { color: var(--muted-foreground) }
.expeditions p + p { margin-top: .5rem }
