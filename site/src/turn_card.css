.mine { border-color: var(--primary); box-shadow: 0 0 0 3px color-mix(in srgb, var(--gold) 55%, transparent) }
.my-pack { gap: .25rem .75rem }
.pile { --figure-size: 1.4rem; display: flex; flex-wrap: wrap; padding-right: .75rem }
.pile :global(svg) { margin-right: -.75rem }

.marks { --figure-size: 1.7rem; display: grid; grid-template-columns: repeat(2, minmax(0, 1fr)); gap: .5rem; width: 100% }
.marks button { justify-content: start; width: 100%; min-height: 2.6rem }
.marks span { overflow: hidden; text-overflow: ellipsis; white-space: nowrap }
