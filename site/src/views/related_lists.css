.related { display: grid; flex: 1 1 26rem; grid-template-columns: minmax(0, 1fr); gap: 0.6rem; min-width: 0 }
.top { display: flex; gap: 0.5rem; align-items: center; justify-content: space-between; margin-block-end: 0.35rem }
.top button { flex: none }
h3 { margin: 0; font: 600 0.875rem var(--font-sans) }
h3 small { font-weight: 400; white-space: nowrap; color: var(--muted-foreground) }
.rows { max-height: 11rem; overflow: auto; border-radius: 10px; background: var(--well) }

label { display: grid; grid-template-columns: auto minmax(0, 1fr) fit-content(40%); gap: 0 0.6rem; align-items: center; margin: 0; padding: 0.3rem 0.75rem; font-weight: 400; cursor: pointer }
label:hover { background: var(--muted) }
label:has(:checked) { background: color-mix(in srgb, var(--lamp) 10%, var(--well)) }
input { grid-area: 1 / 1 / 3; margin: 0 }
strong { grid-area: 1 / 2; font-weight: 600; overflow-wrap: anywhere }
.count { grid-area: 1 / 3; justify-self: end }
.muted { grid-area: 2 / 2 }
label > :global(.shares) { grid-area: 2 / 3; justify-content: end }
.muted, label > :global(.shares) { font-size: 0.8rem }
