.welcome { display: grid; gap: 2rem 3rem; align-items: center; padding-block: 1rem }
.chase { width: 100%; height: auto; border-radius: 1rem }
h1 { font-size: clamp(1.9rem, 5vw, 2.9rem); line-height: 1.1 }
.pitch { font-size: 1.1rem; color: var(--muted-foreground) }

@media (min-width: 50rem) {
  .welcome { grid-template-columns: 3fr 2fr }
}
