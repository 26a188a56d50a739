.reasons { display: grid; flex: 2 1 19rem; gap: 0.4rem; align-content: start; color: var(--muted-foreground); font-size: 0.82rem }
.reasons:empty { display: none }
.noticed { display: flex; gap: 0.5rem; margin: 0 }
.noticed :global(svg) { flex: none; margin-block-start: 0.15rem }
strong { color: var(--foreground) }

.offer { display: grid; gap: 0.15rem; padding: 0.6rem 0.9rem; border: 1px dashed var(--input); border-radius: 12px }
.offer h3 { display: flex; gap: 0.5rem; align-items: center; margin: 0; font: 600 1rem var(--font-sans); color: var(--lamp) }
.offer p { margin: 0; color: var(--muted-foreground) }
