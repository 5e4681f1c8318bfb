.coordinate { fill: #fbf0d8; font: 600 12px var(--font-sans); text-anchor: middle }
.rock { fill: #5d432f }
.shade { fill: #1d4a35; opacity: 0.2 }
.flower-0 { fill: #fffdf2 }
.flower-1 { fill: #f8dc66 }
.flower-2 { fill: #7fae55 }

.lane, .banks, .still, .running, .current, .fall {
  fill: none;
  stroke-linecap: round;
  stroke-linejoin: round;
}

.lane { stroke: #e6d7a8; stroke-width: 0.15 }
.banks { stroke: #a98b5f; stroke-width: 0.7 }
.still { stroke: #6fbfb4; stroke-width: 0.56 }
.running { stroke: #62b4d9; stroke-width: 0.56 }

.current {
  stroke: #a9dcf2;
  stroke-width: 0.06;
  stroke-dasharray: 0.35 0.65;
  animation: flow 2.2s linear infinite;
}

.slow { stroke-dasharray: 0.02 0.14 0.18 0.66; animation-duration: 3.1s }

.fall {
  stroke: #a9dcf2;
  stroke-width: 1.5;
  stroke-dasharray: 5 8;
  animation: fall 0.7s linear infinite;
}

@keyframes flow { to { stroke-dashoffset: -1 } }
@keyframes fall { to { stroke-dashoffset: -13 } }
