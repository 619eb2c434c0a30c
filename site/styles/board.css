/* Every screen draws a board from these parts. */
.paper {
  padding: 0.75rem 1rem;
  background: var(--paper);
}

/* Forced colors would replace the paper and leave the ink, so a drawing keeps both. */
.paper, .sheet, .thumbnail, .swatch { forced-color-adjust: none }

/* Only the width is set, so that the drawing fills its box and the pointer finds the right cell. */
.board {
  /* It fits the window, unless that would make its cells too small to hit, or huge. */
  --room: calc(100svh - var(--warnings-height, 0rem));
  --least: calc(var(--units) * 0.9px);
  --height: clamp(var(--least), var(--room) - 13.5rem, var(--units) * 2.8px);

  display: block;
  width: min(100%, var(--height) * var(--shape));
  margin-inline: auto;
  user-select: none;
}

/* On a laptop, a large board has smaller cells if that's what it takes to fit under the toolbar. */
@media (width > 56rem) and (height >= 38rem) {
  .desk .board { --least: min(var(--units) * 0.9px, var(--room) - 9.25rem) }
}

.clue {
  fill: var(--ink);
  font: 600 11.5px var(--font-sans);
  letter-spacing: -0.04em;
  text-anchor: middle;

  &.met { opacity: 0.3 }
  text { dominant-baseline: central }
}

.clue-boxes { fill: none; stroke: #999; stroke-width: 0.5 }
.band { fill: #f3eee1 }
.bare { fill: var(--paper) }
.ink { fill: var(--ink) }
.dots { fill: none; stroke: #8a909c; stroke-width: 3.5; stroke-linecap: round }
.given-ink { fill: var(--given) }
.given-dots { fill: none; stroke: var(--given); stroke-width: 6; stroke-linecap: round }
.given-frames { fill: none; stroke: var(--given); stroke-width: 1.4 }
.given-frames.on-ink { stroke: var(--paper) }
.fine-lines { fill: none; stroke: #9aa0ab; stroke-width: 0.4 }
.heavy-lines { fill: none; stroke: #667084; stroke-width: 1 }
.solved .ink { animation: reveal 1.6s }
.solved .fine-lines { opacity: 0; transition: opacity 1s }
.would-settle { fill: #2fc47e; opacity: 0.45 }
.hatch-wash { fill: var(--orange); opacity: 0.2 }
.hatch-line { fill: var(--orange) }

@keyframes reveal { 30% { fill: var(--green) } }

.surface {
  cursor: crosshair;
  outline: none;
  touch-action: pinch-zoom;

  /* The parts come and go during a stroke, so a finger has to hold on to the board itself. */
  * { pointer-events: none }
}

.crosshair { fill: var(--blue); opacity: 0.09 }
.cursor { fill: none; stroke: #4d8bff; stroke-width: 2 }
.surface:not(.pointed-at, :focus-visible) :is(.crosshair, .cursor) { visibility: hidden }

.thumbnail { width: 100%; height: 10rem; padding: 1rem; border-radius: 0.4rem; background: #f3eee1 }

.swatch {
  flex: none;
  width: 0.95em;
  height: 0.95em;
  border-radius: 2px;

  &.hatched { background: repeating-linear-gradient(135deg, var(--orange) 0 2px, #fce3ca 2px 5px) }
}

@media (max-width: 56rem) {
  .paper { padding: 0.4rem 0.25rem }
}
