.alert { display: flex; align-items: center; gap: 1rem; margin-bottom: 0.5rem; padding-block: 0.25rem }
p { flex: 1; margin: 0 }
