.forecast { color: var(--muted-foreground) }
.forecast p { display: inline; margin: 0 0.4em 0 0 }
strong { color: var(--lamp); font-weight: 600 }

.receipt { margin: 0; padding: 0.7rem 1rem; border-radius: 12px; background: color-mix(in srgb, var(--lamp) 14%, var(--panel)); color: var(--lamp) }

/* It stays in the page while it's empty, so that screen readers hear it change. */
.receipt:empty { position: absolute; padding: 0 }
