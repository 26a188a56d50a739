ul { display: grid; gap: 0.6rem; margin: 0; padding: 0; list-style: none }
li { display: grid; gap: 0.3rem; margin: 0 }
label { display: grid; grid-template-columns: repeat(2, minmax(0, 1fr)); gap: 0.6rem; align-items: center; max-width: none }
strong { font-weight: 500; overflow-wrap: anywhere }
small { display: block; font-weight: 400; color: var(--muted-foreground) }
input { grid-column: 2; width: 100% }
