.ledger {
  display: flex;
  flex-direction: column;
  gap: 0;
  width: min(38rem, 100vw - 1.5rem);
  max-width: none;
  padding: 0;
  overflow: hidden;
  border: 0;
  background: var(--sheet);
  color: var(--ink);
}

.ledger::backdrop { background: #1b1d4a88; backdrop-filter: none }
.ledger > * { margin: 0 }
p { margin: 0 }

.night {
  position: relative;
  padding: 1.3rem 5rem 1.1rem 1.5rem;
  background: linear-gradient(#22265a, #574478);
  color: #f6efdc;
}

.night::after {
  content: "";
  position: absolute;
  top: 1.2rem;
  right: 1.8rem;
  width: 2.4rem;
  aspect-ratio: 1;
  border-radius: 50%;
  box-shadow: inset -0.55rem -0.3rem #ffefb8;
}

h2 { margin: 0; color: inherit; font: 700 1.9rem/1.2 var(--font-heading); outline: none }
#verdict { margin-top: 0.6rem; font: italic 1.15rem/1.3 var(--font-heading) }
.night button { margin-top: 0.7rem; background: var(--sheet); color: var(--ink) }

.pages { display: grid; gap: 1rem; padding: 1.1rem 1.5rem; overflow-y: auto }
.pages p { color: var(--faint-ink) }
h3 { margin: 0 0 0.3rem; color: var(--faint-ink); font: 700 1.15rem var(--font-heading) }
#granted h3 { color: var(--good) }
#erased h3 { color: var(--bad) }
ul { margin: 0; padding: 0; list-style: none }
li { display: flex; gap: 0.7rem; margin: 0; padding: 0.3rem 0; line-height: 1.35 }
.badge { margin-left: 0.5rem }

.ways-on {
  display: flex;
  flex-wrap: wrap;
  gap: 0.4rem;
  justify-content: end;
  padding: 0.8rem 1.5rem;
  border-top: 1px solid var(--rule);
}

/* Where the heading and the buttons would leave the entries less than half of the window, they
   scroll away too: first the heading, and then the buttons. */
@media (max-width: 40rem), (max-height: 45rem) {
  .ledger { display: block; overflow-y: auto }
  .pages { overflow-y: visible }
  .ways-on { position: sticky; bottom: 0; background: var(--sheet) }
}

@media (max-height: 32rem) {
  .ways-on { position: static }
}
