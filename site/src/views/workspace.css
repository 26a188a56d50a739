.workspace { max-width: 80rem; margin-inline: auto; padding: 0 clamp(0.75rem, 2.5vw, 1.5rem) 2rem }
header { display: flex; flex-wrap: wrap; gap: 0.25rem 2rem; align-items: center; padding-block: 0.6rem }
h1 { font-size: 1.45rem }
h1 em { color: var(--lamp) }
header :global([role="tablist"]) { gap: 0.25rem; border: 0; box-shadow: none }
header :global([role="tab"]) { padding-inline: 0.6rem }
.tools { display: flex; margin-inline-start: auto }
main { display: grid; grid-template-columns: minmax(0, 1fr); gap: 1rem }
main > :global([role="tabpanel"]) { padding: 0 }

@media (width < 44rem) {
  header { column-gap: 0.5rem }
  header :global([role="tablist"]) { order: 1; width: 100% }
}
