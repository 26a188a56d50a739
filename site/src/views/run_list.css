details { margin: 0; padding: 0; border: 0 }
summary { padding-block: 0.25rem; color: var(--muted-foreground) }
.viewings { max-height: 16rem; margin-block-start: 0.5rem; overflow: auto; border-radius: 10px; background: var(--well) }

label {
  display: grid;
  grid-template-columns: auto minmax(0, 1fr) minmax(0, 1fr) minmax(0, 1fr);
  gap: 0.6rem;
  align-items: center;
  margin: 0;
  padding: 0.3rem 0.75rem;
  font-weight: 400;
}

label:hover { background: var(--panel) }
input { margin: 0 }
