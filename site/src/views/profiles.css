.profiles, .profile, section { display: grid; grid-template-columns: minmax(0, 1fr); gap: 1rem }
.pile { padding: 0 }
.piles { flex-wrap: wrap; gap: 0.5rem; margin: 0; padding: 0; overflow: visible; border: 0; box-shadow: none }

.piles :global([role="tab"]) {
  gap: 0.5rem;
  max-width: 100%;
  height: 3.1rem;
  margin: 0;
  padding: 0 0.9rem;
  border: 1px solid var(--border);
  border-radius: 2rem;
  background: var(--panel);
  box-shadow: none;
  font-size: 1rem;
}

.piles :global([role="tab"]:has(.face)) { padding-inline-start: 0.4rem }
.piles :global([role="tab"][aria-selected="true"]) { border-color: var(--foreground); background: #2a2840 }
.name { min-width: 0; overflow: hidden; text-overflow: ellipsis }
.count { color: var(--muted-foreground); font-size: 0.8rem }

header { display: flex; flex-wrap: wrap; gap: 0.5rem 2rem; align-items: center; justify-content: space-between; margin: 0 }
h2 { font-size: 2.4rem; line-height: 1; overflow-wrap: anywhere }
h3 { margin: 0; font-size: 1.1rem }
.figures { display: flex; flex-wrap: wrap; gap: 0.5rem clamp(1rem, 3vw, 2.25rem); margin: 0 }
.figures div { display: block }
dt { color: var(--muted-foreground); font-size: 0.8rem }
dd { margin: 0; font-size: 1.4rem; font-weight: 600 }
.calendar { height: 10rem }

@media (width < 44rem) {
  .calendar { height: 6rem; --mark-width: 1px }
}
