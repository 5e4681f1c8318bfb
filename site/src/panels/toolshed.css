.tools { display: grid; grid-template-columns: repeat(9, minmax(0, 1fr)); gap: 0.35rem }

button {
  display: flex;
  flex-direction: column;
  align-items: center;
  gap: 0.1rem;
  padding: 0.35rem 0;
  border: 1px solid var(--rule);
  border-radius: 10px;
  background: var(--sheet);
  font-size: 0.8rem;
  font-weight: 600;
  cursor: pointer;
}

button:hover { border-color: var(--good) }

button[aria-pressed="true"] {
  border-color: var(--good);
  background: #e6f1d3;
  box-shadow: 0 0 0 2px var(--good);
}

.picture { display: grid; place-items: center; height: 2.3rem; color: #6d4b30 }
.picture :global(svg) { width: 1.5rem; height: 1.5rem }
.picture svg.sprite { width: 2.3rem; height: 2.3rem }

p { min-height: 2.8em; margin: 0.5rem 0.2rem 0.25rem; color: var(--faint-ink); line-height: 1.4 }
.refused { color: var(--bad); font-weight: 600 }

@media (max-width: 64rem) {
  .tools { gap: 0.15rem }
  button { font-size: 0.68rem }
  .picture svg.sprite { width: 1.9rem }
  p { font-size: 0.82rem }
}
