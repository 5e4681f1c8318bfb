.species-oak { --leaf: #4b8f45 }
.species-poplar { --leaf: #3f9272 }
.species-willow { --leaf: #86b552 }
.species-apple { --leaf: #62a446 }
.ailing { --leaf: #bd9a3e }

.leaf { fill: var(--leaf) }
.leaf-dark { fill: color-mix(in oklab, var(--leaf), #0d3326 30%) }
.leaf-light { fill: color-mix(in oklab, var(--leaf), #f1f7a0 25%) }
.trunk { fill: #6d4b30 }
.shadow { fill: #1d4a35; opacity: 0.22 }
.apple { fill: #e0402f }
.blossom { fill: #f5a3c0; stroke: #ffe9f0; stroke-width: 3.4 }

.wood, .fronds, .rods, .dead-tree { fill: none; stroke-linecap: round; stroke-linejoin: round }
.wood { stroke: #6d4b30 }
.fronds { stroke: var(--leaf) }
.rods { stroke: color-mix(in oklab, var(--leaf), #f8fbc0 45%); stroke-width: 1.6 }
.dead-tree { stroke: #8d8172 }
