.coins { display: grid; grid-template-columns: repeat(5, minmax(0, 4rem)); gap: .6rem; width: 100%; padding-block: .5rem }

button {
  display: grid;
  place-content: center;
  aspect-ratio: 1;
  height: auto;
  border: 2px dashed var(--input);
  border-radius: 50%;
  font: 700 1.2rem var(--font-heading);
  transition: scale .15s, background .15s;
}

button:hover { scale: 1.08 }
.taken { border: 2px solid #8a5a0b; background: var(--gold); color: #4a2f05; box-shadow: inset 0 0 0 4px #ffe28a }
[aria-pressed=true] { scale: 1.12; box-shadow: inset 0 0 0 4px #ffe28a, 0 0 0 3px var(--primary) }

@media (min-width: 44rem) {
  .coins { grid-template-columns: repeat(10, minmax(0, 4rem)) }
}

.compact { grid-template-columns: repeat(5, minmax(0, 3rem)); gap: .5rem .75rem; padding-block: .25rem }
