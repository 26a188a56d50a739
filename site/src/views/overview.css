.overview { display: grid; gap: 0.5rem; padding-block: 0.75rem 0.6rem }
.top, ul { display: flex; flex-wrap: wrap; gap: 0.2rem 1.1rem; align-items: baseline; margin: 0; padding: 0; list-style: none }
.top { justify-content: space-between }
li { margin: 0; color: var(--muted-foreground) }
.tally strong { color: var(--foreground); font-size: 1.15rem; font-variant-numeric: tabular-nums }
.legend { column-gap: 0.8rem; font-size: 0.8rem }
.legend li::before { content: ""; display: inline-block; width: 4px; height: 0.7rem; margin-inline-end: 0.35rem; background: var(--who) }
.guest { --who: var(--guest) }
.faint { --who: linear-gradient(#ff8f7073 50%, #5cbcff73 50%) }
.asked { --who: white }
.calendar { height: clamp(6rem, 16vh, 11rem) }

@media (width < 44rem) {
  .calendar { height: 5rem; --mark-width: 1px }
  .legend li:not(.faint, .asked) { display: none }
}

/* In a short window the calendar gives way, so that the answer buttons don't cover the question. */
@media (height < 52rem) {
  .calendar { display: none }
}
