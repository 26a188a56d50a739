.queue { display: grid; grid-template-columns: minmax(0, 1fr) 19rem; gap: 1rem; align-items: start }
.queue > :global(.overview) { grid-column: 1 / -1 }
aside { display: flex; flex-direction: column; gap: 1rem; min-width: 0 }
aside .panel { padding: 1rem }
h3 { margin: 0 0 0.5rem; font: 600 0.75rem var(--font-sans); letter-spacing: 0.06em; text-transform: uppercase; color: var(--muted-foreground) }

.cast p { margin-block-start: 0.3rem; color: var(--muted-foreground) }
.cast strong { color: var(--who) }
.cast button { margin-block-start: 0.6rem }

.upcoming { margin: 0 -0.5rem; padding: 0; list-style: none }
.upcoming li { margin: 0 }
.upcoming button { display: flex; gap: 0.5rem; align-items: center; justify-content: space-between; width: 100%; padding: 0.3rem 0.5rem; border-radius: 8px; text-align: start }
.upcoming button:hover { background: var(--well) }
.upcoming strong { font-weight: 500; overflow-wrap: anywhere }
.upcoming small { display: block; color: var(--muted-foreground) }

.finished { display: grid; gap: 1rem; justify-items: center; padding-block: 4rem; text-align: center }
.finished h2 { font-size: 2.2rem }

@media (width < 58rem) {
  .queue { grid-template-columns: minmax(0, 1fr) }
}
