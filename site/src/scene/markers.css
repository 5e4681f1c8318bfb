.is-waiting { --tone: var(--gold); --edge: #e07800; --on-tone: var(--ink) }
.is-erased { --tone: #cf402c; --edge: #c22a14; --on-tone: #fff }
.spotlight { --tone: var(--picked); --on-tone: #fff }

.zone { fill: var(--tone); fill-opacity: 0.35; stroke: var(--edge); stroke-width: 0.07 }
.picked { fill: var(--picked); fill-opacity: 0.25; stroke: var(--picked); stroke-width: 0.06 }
.tag, .spotlight { pointer-events: none }
.bubble { fill: var(--tone); animation: bob 1.1s ease-in-out infinite alternate }
.heart { fill: #e8506e; stroke: #fff; stroke-width: 1.2; animation: pop 0.7s ease-out }
text { fill: var(--on-tone); font: 700 13px var(--font-sans); text-anchor: middle }
.cursor { fill: #fff4; stroke: #fff; stroke-width: 0.06; pointer-events: none }

.label {
  fill: var(--ink);
  stroke: var(--sheet);
  stroke-width: 4;
  stroke-linejoin: round;
  paint-order: stroke;
  font-size: 14px;
  pointer-events: none;
}

@keyframes bob { to { translate: 0 -3px } }
@keyframes pop { 0% { scale: 0 } 50% { scale: 2.2 } }

@media (max-width: 46rem) {
  .label { font-size: 22px; stroke-width: 6 }
}
