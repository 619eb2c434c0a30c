.play { min-width: 6.25rem }
input[type="range"] { flex: 1; margin-inline: 0.75rem }
.desk > .caption { color: var(--foreground); font-weight: 600 }

.useful-line { fill: var(--blue); opacity: 0.11 }
.fresh-ink { fill: var(--blue); animation: ink-in 0.45s }
.fresh-dots { stroke: var(--blue) }

@keyframes ink-in { from { fill: #e7ecf5 } }

ol { max-height: 22rem; margin: 0 -0.5rem; padding: 0; overflow-y: auto; list-style: none }
li { margin: 0 }

.step {
  display: grid;
  grid-template-columns: 8.25rem 1fr 2rem;
  align-items: center;
  width: 100%;
  padding: 0.35rem 0.5rem;
  border-radius: 0.4rem;
  outline-offset: -2px;
  text-align: start;
}

.step:hover, .step[aria-pressed="true"] { background: color-mix(in srgb, var(--blue) 12%, transparent) }
.step .number { text-align: end }
.bar { min-width: 2px; height: 0.6rem; border-radius: 2px; background: var(--blue) }
.to-come .bar { opacity: 0.25 }

@media (forced-colors: active) {
  .step[aria-pressed="true"] { background: Highlight }
  .bar { forced-color-adjust: none }
}
