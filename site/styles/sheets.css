/* All that's on a sheet is sized by the sheet's width, so the preview is a true miniature. */
.sheet {
  --ink: black;

  container-type: inline-size;
  background: white;
  color: black;

  .dots { stroke: black; stroke-width: 6 }
  .fine-lines { stroke: #777 }
  .heavy-lines { stroke: #333 }
}

/* At 180 mm wide, this fits both A4 and Letter. */
.type-area {
  display: flex;
  flex-direction: column;
  gap: 3cqw;
  height: 135cqw;
  font: 2.5cqw / 1.4 var(--font-heading);
  overflow-wrap: anywhere;

  h2, p { margin: 0; color: inherit }
  h2 { padding-bottom: 1cqw; border-bottom: 0.6cqw solid; font-size: 6.5cqw; line-height: 1.1 }
}

.byline {
  display: flex;
  justify-content: space-between;
  gap: 3cqw;
  padding-block: 1cqw;
  border-bottom: 0.15cqw solid;
}

/* The limit on its height keeps a small puzzle from having huge cells. */
.figure {
  position: relative;
  flex: 1;
  max-height: calc(var(--units) * 0.36cqw);

  .board { position: absolute; width: 100%; max-height: 100% }
}

.small-answer {
  display: flex;
  align-items: center;
  gap: 2cqw;
  margin-top: auto;
  rotate: 180deg;

  svg { flex: none; width: 16cqw; height: 16cqw; padding: 0.8cqw; border: 0.15cqw solid }
}

.preview {
  display: flex;
  flex-wrap: wrap;
  justify-content: center;
  gap: 1rem;

  .sheet { flex: 1 1 18rem; max-width: 34rem; padding: 2rem 1.75rem; box-shadow: 0 2px 12px rgb(60 40 0 / 18%) }
}

.printout { display: none }

@page { size: portrait; margin: 15mm }

@media print {
  .printout { display: block; max-width: 180mm; margin-inline: auto }
  .sheet { break-inside: avoid }
  .sheet + .sheet { break-before: page }
}
