form { max-width: none }

.history {
  width: 100%;
  height: 10rem;
  field-sizing: fixed;
  background: var(--well);
  font: 0.8rem / 1.7 ui-monospace, "Liberation Mono", monospace;
}

.account { display: grid; gap: 0.75rem }
.account ul { margin: 0; padding: 0; list-style: none; color: var(--muted-foreground) }
.account li:first-child { color: var(--foreground); font-weight: 600 }
.bad-lines { display: grid; gap: 0.25rem; overflow-wrap: anywhere }
