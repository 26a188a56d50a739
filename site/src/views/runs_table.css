.row-link { font-weight: 600 }
section > :global(.receipt:not(:empty)) { position: sticky; bottom: 0.75rem; z-index: 3 }
