#timeline {
  display: flex;
  grid-column: 1 / -1;
  gap: 0.6rem;
  align-items: end;
  color: var(--faint-ink);
  font: 700 1rem/1.1rem var(--font-heading);
}

.track { position: relative; flex: 1; padding-top: 0.9rem }

input {
  display: block;
  width: 100%;
  height: 1.1rem;
  min-height: 0;
  margin: 0;
  padding: 0;
  cursor: ew-resize;
}

/* The inset is half of the slider's thumb, so that a pin lines up with its year. */
.pins { position: absolute; inset: 0 8px auto }

.pin {
  position: absolute;
  top: -2px;
  width: 14px;
  height: 14px;
  min-height: 0;
  padding: 0;
  border-radius: 50% 50% 0;
  background: #5c9e4c;
  translate: -50%;
  rotate: 45deg;
  transition: scale 0.2s;
  cursor: pointer;
}

.pin.windfall { background: #96683d }
.pin.death { background: #cf402c }
.pin.ahead { scale: 0.45 }
.pin:hover { scale: 1.25 }
