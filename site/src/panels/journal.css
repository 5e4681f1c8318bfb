#journal {
  max-height: 11rem;
  overflow-y: auto;
  padding: 0.2rem 0.8rem;
  border: 1px solid var(--rule);
  border-radius: 12px;
  background: #fbf6e8;
}

#journal > p { margin: 0.6rem 0; font: italic 1.1rem/1.4 var(--font-heading) }
ol { margin: 0; padding: 0; list-style: none }

li {
  display: grid;
  grid-template-columns: 4.4rem 1fr auto;
  align-items: baseline;
  margin: 0;
  padding: 0.35rem 0;
}

li + li { border-top: 1px solid #ece2ca }
li p, small { margin: 0; color: var(--faint-ink); font-size: 0.82rem }
b { font-weight: 600 }
button { margin-left: 0.5rem }

.effect {
  display: inline-block;
  margin-left: 0.4rem;
  padding: 0 0.5rem;
  border-radius: 1em;
  background: #e0edc9;
  color: var(--good);
  font-size: 0.78rem;
  font-weight: 600;
}

.effect.is-erased { background: #fadfd7; color: var(--bad) }
