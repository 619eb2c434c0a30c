.verdict {
  --tone: var(--muted-foreground);

  align-content: space-between;
  min-height: 10rem;
  border-top: 4px solid var(--tone);
  background: color-mix(in srgb, var(--tone) 7%, var(--card));
  transition: background 0.3s, border-color 0.3s;
}

.verdict.stuck { --tone: var(--orange) }
.verdict.ready { --tone: var(--green) }
.verdict h2 { font-size: 1.45rem }
.ready h2 { color: light-dark(#146b42, #6fd6a3) }
.grade { display: flex; flex-wrap: wrap; align-items: baseline; justify-content: space-between }
