header {
  display: flex;
  flex-wrap: wrap;
  gap: 0.4rem 1rem;
  align-items: center;
  justify-content: space-between;
  margin-bottom: 0.6rem;
}

h1 { margin: 0; font-size: 1.6rem }
.row { --gap: 0.3rem }
#score { margin: 0 auto 0 0; color: var(--faint-ink); font-weight: 600 }
#score span { color: #d23c5c }
button:not(.ghost) { flex: 1; border: 1px solid var(--rule); background: var(--sheet) }

/* What changes in a week has a fixed size, so that it can't wrap the header and move the plots. */
#score { width: 8.5em; white-space: nowrap }
.time-of-day { display: flex; gap: var(--gap); justify-content: end; width: 19em; height: 2rem }

@media (pointer: coarse) {
  .time-of-day { height: 2.75rem }
}

@media (max-width: 46rem) {
  header { gap: 0.1rem 0.5rem; margin-bottom: 0.4rem }
  h1 { font-size: 1.2rem }
  #score { margin: 0; font-size: 0.8rem; text-align: end }
  .time-of-day { width: 11.3rem }
  .row { --gap: 0; flex: 1 0 100%; justify-content: space-between }
  button { gap: 0.25rem; padding-inline: 0.35rem; font-size: 0.75rem }
  .ghost :global(svg) { display: none }
}
