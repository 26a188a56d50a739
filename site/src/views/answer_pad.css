/* The answers stay in reach while the evidence and the rows scroll. */
.pad { position: sticky; bottom: 0; z-index: 3; display: grid; gap: 0.6rem; margin-inline: -1rem; padding: 0.6rem 1rem; border-block-start: 1px solid var(--border); background: var(--panel) }
.row button { min-height: 2.5rem }
.confirm { min-width: 13rem; max-width: 100%; height: auto; white-space: normal; font-weight: 600 }

@media (width < 44rem) {
  .pad { gap: 0.5rem }
  .confirm { width: 100% }
  .row button { flex: 1 1 auto; padding-inline: 0.5rem }
}

/* On a phone that's held sideways, they would leave no room for anything else. */
@media (height < 28rem) and (width >= 44rem) {
  .pad { position: static }
}
