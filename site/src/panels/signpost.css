.signpost { width: min(24rem, 100vw - 1.5rem); background: var(--sheet); color: var(--ink) }
h2 { font: 700 1.4rem/1.1 var(--font-heading) }
