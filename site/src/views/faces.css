.picker { display: flex; flex-flow: row wrap; gap: 0.5rem; margin: 0; padding: 0; border: 0 }
legend { margin-block-end: 0.5rem; font-size: 1rem; font-weight: 600 }
legend span { font-size: 0.875rem; font-weight: 400 }

.seat {
  position: relative;
  display: flex;
  flex: 1 1 8rem;
  gap: 0.6rem;
  align-items: center;
  min-width: 0;
  margin: 0;
  padding: 0.6rem 0.75rem;
  border: 2px solid var(--border);
  border-radius: 12px;
  background: var(--well);
  font-size: 1rem;
  cursor: pointer;
  transition: background 120ms, border-color 120ms;
}

.seat input { order: 1; margin: 0; margin-inline-start: auto }
.name { overflow: hidden; text-overflow: ellipsis; white-space: nowrap }
.seat:hover { background: color-mix(in srgb, var(--who) 10%, var(--well)) }
.seat.guessed { border-style: dashed; border-color: var(--who) }
.seat:has(:checked) { border: 2px solid var(--who); background: color-mix(in srgb, var(--who) 24%, var(--well)) }

.verdict { display: inline-flex; gap: 0.25rem; align-items: center }
.dot { flex: none; width: 0.65rem; height: 0.65rem; border: 2px solid var(--who); border-radius: 50%; background: var(--who) }
.guess { font-style: italic }
.guess .dot { background: none }

@media (width < 44rem) {
  legend { margin-block-end: 0 }
  .seat { padding-block: 0.25rem }
}
