.library { width: min(46rem, 100vw - 1.5rem); max-width: none }
.library h2 { margin-bottom: 0; font-size: 1.3rem }
.backup { margin-top: 0.5rem }
.backup p { margin: 0; font-weight: 600 }

.tiles {
  display: grid;
  grid-template-columns: repeat(auto-fill, minmax(8.5rem, 1fr));
  gap: 0.75rem;
  margin: 0.75rem 0;
  padding: 0;
  outline: none;
  list-style: none;
}

li { position: relative; margin: 0 }

.tile {
  display: grid;
  grid-template-columns: minmax(0, 1fr);
  gap: 0.1rem;
  width: 100%;
  padding: 0.5rem;
  border: 1px solid var(--border);
  border-radius: 0.6rem;
  text-align: start;
}

.tile:hover, .current .tile { border-color: var(--blue); box-shadow: 0 0 0 1px var(--blue) }

.tile .thumbnail { height: 6rem; margin-bottom: 0.3rem; padding: 0.5rem }
.name { overflow: hidden; text-overflow: ellipsis; white-space: nowrap }
.delete { position: absolute; inset: auto 0.3rem 0.3rem auto }
