.suggestions { outline: none }
ol { margin: 0 -0.5rem; padding: 0; list-style: none }
li { margin: 0 }

.offer {
  display: flex;
  align-items: center;
  gap: 0.6rem;
  width: 100%;
  padding: 0.55rem 0.5rem;
  border-radius: 0.5rem;
  text-align: start;
}

.offer:hover { background: color-mix(in srgb, var(--blue) 12%, transparent) }
.change { flex: 1; text-wrap: balance }

.pin-number {
  display: grid;
  place-items: center;
  width: 1.4rem;
  height: 1.4rem;
  border-radius: 50%;
  background: var(--blue);
  color: white;
  font-size: 0.8rem;
  font-weight: 700;
}

.pin { transition: opacity 0.15s }
.pin.faded { opacity: 0 }
.pin circle { fill: var(--blue); stroke: white; stroke-width: 1 }
.pin text { fill: white; font-size: 8.5px; font-weight: 700; text-anchor: middle; dominant-baseline: central }
