.stage { padding: 0; overflow: hidden }
.caption { display: grid; align-items: center; min-height: 3.75rem; padding: .25rem 1rem; font-weight: 600 }
