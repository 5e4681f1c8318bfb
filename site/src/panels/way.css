#way { --portrait: 1.4rem }
h3 { margin: 0; color: var(--good); font: 700 1.15rem var(--font-heading) }
p { margin: 0.2rem 0 0; color: var(--faint-ink); font: italic 1rem var(--font-heading) }
ol { margin: 0; padding: 0; list-style: none }
li { display: flex; gap: 0.5rem; align-items: center; margin: 0; padding: 0.1rem 0; line-height: 1.3 }
.new-day { margin-top: 0.4rem; padding-top: 0.5rem; border-top: 1px solid var(--rule) }
small { flex: none; width: 6.8rem; color: var(--faint-ink); font-size: 0.82rem }
