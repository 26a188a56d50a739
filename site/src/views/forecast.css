.forecast { color: var(--muted-foreground) }
p { display: inline; margin: 0 0.4em 0 0 }
strong { color: var(--lamp); font-weight: 600 }
