.alert { display: flex; align-items: center; gap: 1rem; margin-bottom: 0.5rem; padding-block: 0.25rem }
p { flex: 1; margin: 0 }

.floating {
  position: fixed;
  inset: auto 0.5rem 0.5rem;
  width: fit-content;
  max-width: none;
  margin: 0 auto;
  padding: 0;
  border: 1px solid var(--border);
  border-radius: var(--radius);
  background: var(--card);
}

.floating .alert { margin: 0 }
