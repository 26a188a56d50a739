.question { display: grid; grid-template-columns: minmax(0, 1fr); gap: 0.9rem; padding-block: 1.1rem 0.6rem; outline: none }
header { display: flex; gap: 1rem; align-items: start; justify-content: space-between; margin: 0; animation: arrive 260ms ease-out }
header > div { min-width: 0 }
h2 { font-size: clamp(1.5rem, 3.4vw, 2.1rem); line-height: 1.1; overflow-wrap: anywhere }
.facts { display: flex; flex-wrap: wrap; gap: 0.2rem 1.1rem; margin: 0.5rem 0 0; padding: 0; list-style: none; color: var(--muted-foreground) }
.facts li { display: flex; gap: 0.4rem; align-items: center; margin: 0 }
.facts li:first-child { color: var(--foreground) }
.size { flex: none; padding: 0.25rem 0.75rem; border-radius: 1rem; background: var(--lamp); color: var(--room); font-weight: 700 }

/* Where there's room the lists are beside the evidence, so that they show above the buttons. */
.middle { display: flex; flex-wrap: wrap; gap: 0.75rem 1.25rem; align-items: start }
.evidence:has(> :global(.reasons:empty:only-child)) { display: none }
.evidence { display: flex; flex: 1 1 20rem; min-width: 0; flex-wrap: wrap; gap: 0.75rem 1.25rem }
.staircase { flex: 3 1 16rem; min-height: clamp(6rem, 19vh, 13rem); --mark-width: 4px; --label-width: 2rem }

@keyframes arrive { from { opacity: 0; translate: 0.75rem 0 } }
@media (prefers-reduced-motion) { header { animation: none } }
