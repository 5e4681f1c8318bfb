/* The sky goes from old paper to blue over the century, and warms toward dusk in both. */
.sky {
  --high: color-mix(in oklab, #e6cf9c, #9fd2ee var(--modern));
  --low: color-mix(in oklab, #f6ead0, #e9f5ec var(--modern));
  position: relative;
  overflow: hidden;
  container-type: inline-size;
  border-radius: 16px;
  background: linear-gradient(color-mix(in oklab, var(--high), #a394c9 var(--dusk)), color-mix(in oklab, var(--low), #f7b27e var(--dusk)));
  box-shadow: 0 0 0 1px #33291e22, 0 6px 18px -10px #33291e66;
}

.lamplit { --window: #ffd863 }
.sky :global(.scenery) { filter: sepia(calc((100% - var(--modern)) * 0.3)) }

.sun {
  position: absolute;
  width: 6%;
  aspect-ratio: 1;
  translate: -50% -50%;
  border-radius: 50%;
  background: #fff6cf;
  box-shadow: 0 0 28px 12px #fff0b0;
}

.cloud {
  position: absolute;
  top: 27%;
  left: 5%;
  width: 13%;
  height: 4%;
  border-radius: 1em;
  background: #fff;
  opacity: 0.65;
  animation: drift 50s ease-in-out infinite alternate;
}

.cloud::before {
  content: "";
  position: absolute;
  inset: -75% 35% 0 18%;
  border-radius: 2em 2em 0 0;
  background: inherit;
}

.cloud.far { top: 23%; left: 72%; scale: 0.8; animation-duration: 70s }

hgroup { position: absolute; top: 2.2cqw; left: 3cqw; pointer-events: none }

h2 {
  margin: 0;
  font-family: var(--font-heading);
  font-size: 6.4cqw;
  line-height: 1;
  font-variant-numeric: lining-nums tabular-nums;
}

p { margin: 0; color: var(--ink); font-size: max(0.72rem, 2.1cqw) }

.clock {
  position: absolute;
  top: 2.4cqw;
  right: 2.6cqw;
  display: flex;
  gap: 1.4cqw;
  align-items: center;
  text-align: right;
  line-height: 1.15;
  pointer-events: none;
}

.clock b { display: block; font-size: 1.4em; font-variant-numeric: tabular-nums }

.clock svg {
  width: 7cqw;
  fill: var(--sheet);
  stroke: var(--ink);
  stroke-width: 1.6;
  stroke-linecap: round;
}

@keyframes drift { to { translate: 80% 0 } }
