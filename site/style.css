@import "stet/look";

@palette { color: #3c7042; gray: warm }

:root {
  --font-heading: "Iowan Old Style", "Palatino Linotype", Palatino, Georgia, "Liberation Serif", serif;
  --radius: 10px;
  --paper: #f5eedd;
  --sheet: #fffcf3;
  --ink: #33291e;
  --faint-ink: #6d604e;
  --rule: #dccfb2;
  --good: #2f6d3a;
  --bad: #ad3524;
  --gold: #f2b632;
  --picked: #6236c9;
}

html, body { background: var(--paper); color: var(--ink) }

/* The width follows the window's height, so that the tools stay in sight under the pictures. */
main {
  max-width: max(62rem, 165vh);
  margin-inline: auto;
  padding: 0.6rem 1.25rem 2rem;
  background: none;
  color: var(--ink);
}

.pair {
  display: grid;
  grid-template-columns: repeat(2, minmax(0, 1fr));
  gap: 0.7rem 1rem;
  align-items: start;
}

/* There's always a window's height of page under the pictures. Otherwise a board that got shorter
   would pull a scrolled page back, and one that got longer could bring a scroll bar. */
@media screen {
  .toolshed { position: relative }
  .toolshed::after { content: ""; position: absolute; top: 0; width: 1px; height: 100vh; visibility: hidden }
}

/* News goes at the top, where it covers no tool and no request. */
.toasts { --toasts-inset: 0.3rem auto auto 50%; translate: -50% }

/* On a phone the present goes on top, so that the tools come straight after the plots. */
@media (max-width: 46rem) {
  main { padding-inline: 0.5rem }
  .pair { grid-template-columns: minmax(0, 1fr); gap: 0.4rem }
  .workbench { display: contents }
  #present, #timeline { order: -1 }
  #journal { order: 1 }
}

@media (prefers-reduced-motion: reduce) {
  * { animation: none !important }
}
