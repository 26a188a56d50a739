.pad { display: grid; gap: 0.8rem }
.row button { min-height: 2.5rem }
.confirm { min-width: 13rem; max-width: 100%; height: auto; white-space: normal; font-weight: 600 }

@media (width < 44rem) {
  /* The answers stay under the thumb while the evidence scrolls. */
  .pad { position: sticky; bottom: 0; z-index: 1; gap: 0.5rem; margin-inline: -1rem; padding: 0.6rem 1rem; border-block-start: 1px solid var(--border); background: var(--panel) }
  .confirm { width: 100% }
  .row button { flex: 1 1 auto; padding-inline: 0.5rem }
}
