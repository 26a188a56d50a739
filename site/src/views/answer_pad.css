.pad { display: grid; gap: 0.8rem }
.row button { min-height: 2.5rem }
.confirm { min-width: 13rem; max-width: 100%; height: auto; white-space: normal; font-weight: 600 }

@media (width < 44rem) {
  .confirm { width: 100% }
  .row button { flex: 1 1 auto; padding-inline: 0.5rem }
}
