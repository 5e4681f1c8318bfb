p { margin: 0 }
strong { color: var(--bad) }
