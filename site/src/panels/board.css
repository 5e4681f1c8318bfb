#board, .notices { display: grid; gap: 0.45rem; transition: opacity 0.3s }
.stale { opacity: 0.45 }
p { margin: 0 }

.notice {
  display: grid;
  grid-template-columns: auto 1fr;
  gap: 0.7rem;
  padding: 0.55rem 0.8rem;
  border: 1px solid #e3c474;
  border-radius: 12px;
  background: var(--sheet);
  line-height: 1.35;
  animation: arrive 0.4s ease-out;
}

.notice.is-erased { border-color: #dd9a8c; background: #fdeee8 }
.notice.chosen { border-color: var(--picked); box-shadow: 0 0 0 1px var(--picked) }
header { display: flex; gap: 0.6rem; align-items: baseline; justify-content: space-between }
h3 { margin: 0; font: 700 0.95rem/1.4 var(--font-sans) }

.due {
  padding: 0.05rem 0.55rem;
  border-radius: 1em;
  background: #fbe7b2;
  font-size: 0.8rem;
  font-weight: 600;
  white-space: nowrap;
}

.due.soon { background: var(--bad); color: #fff }
.plea { font: italic 1rem/1.3 var(--font-heading) }

.hint {
  margin-top: 0.1rem;
  padding: 0;
  border: 0;
  color: var(--good);
  font-size: 0.85rem;
  font-weight: 600;
}

.hint summary { width: fit-content; margin: 0; padding: 0; min-height: 0; font-weight: inherit }

.quiet {
  padding: 1.2rem;
  border: 1px dashed var(--rule);
  border-radius: 12px;
  color: var(--faint-ink);
  text-align: center;
}

.favors {
  --portrait: 1.5rem;
  display: flex;
  flex-wrap: wrap;
  gap: 0.35rem;
  margin: 0;
  padding: 0;
  list-style: none;
}

.favors li {
  display: flex;
  gap: 0.35rem;
  align-items: center;
  margin: 0;
  padding: 0.15rem 0.6rem 0.15rem 0.15rem;
  border-radius: 1rem;
  background: #e6f1d3;
  font-size: 0.85rem;
}

.favors .is-granted span { color: #d23c5c }
.favors .is-missed { background: #e9e2d2; color: var(--faint-ink); filter: grayscale(0.8) }

@keyframes arrive { from { opacity: 0; translate: 0 8px } }
