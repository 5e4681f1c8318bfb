.plot {
  fill: transparent;
  cursor: pointer;
  outline: none;
  -webkit-tap-highlight-color: transparent;
}

.preview { pointer-events: none }
.lifted { fill: #fff5; stroke: #fff; stroke-width: 0.06 }
.reach { fill: #1d4a35; opacity: 0.18 }
.drop { fill: none; stroke: #5d3f24; stroke-width: 0.035; stroke-dasharray: 0.1 0.1 }

.corner {
  position: absolute;
  bottom: 10cqw;
  margin: 0;
  color: var(--faint-ink);
  font: italic max(0.75rem, 2.5cqw) var(--font-heading);
  pointer-events: none;
}

.left { left: 8cqw }
.right { right: 8cqw }
