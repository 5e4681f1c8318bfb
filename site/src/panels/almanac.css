.almanac {
  width: min(52rem, 100vw - 1.5rem);
  max-width: none;
  background: var(--sheet);
  color: var(--ink);
}

header { display: flex; gap: 1rem; align-items: center; justify-content: space-between }
h2 { margin: 0; font: 700 1.7rem/1.1 var(--font-heading) }

.plates { display: grid; grid-template-columns: repeat(auto-fit, minmax(8.5rem, 1fr)); gap: 1rem }
figure { margin: 0 }
svg { width: 100% }
text { fill: var(--faint-ink); font: italic 12px var(--font-heading); text-anchor: middle }
figcaption { color: var(--faint-ink); font-size: 0.85rem; line-height: 1.35 }

b, dt {
  display: block;
  color: var(--ink);
  font: 700 1.1rem var(--font-heading);
  text-transform: capitalize;
}

.laws {
  display: grid;
  grid-template-columns: auto 1fr;
  gap: 0.6rem 1rem;
  padding-top: 1rem;
  border-top: 1px solid var(--rule);
}

dd { margin: 0 }
