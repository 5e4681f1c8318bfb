.building { --wall: #faf0da; --roof: #c8603f }
.kind-chapel { --wall: #e2ddd0; --roof: #66768a }
.kind-school { --wall: #dd9572; --roof: #66768a }
.kind-bakery { --wall: #f8dfa0 }
.kind-mill { --wall: #e6d8bf; --roof: #96503c }
.thatched { --roof: #cba655 }

.wall { fill: var(--wall) }
.gable { fill: color-mix(in oklab, var(--wall), #54405a 20%) }
.roof { fill: var(--roof) }
.far-roof { fill: color-mix(in oklab, var(--roof), #2c1f30 30%) }
.window { fill: var(--window, #5d7c96); transition: fill 1s }

.wheel { fill: none; stroke: #573c27 }
.turning { animation: turn 5s linear infinite }

@keyframes turn { to { rotate: 1turn } }
