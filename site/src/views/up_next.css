.bookmarks { display: grid; grid-template-columns: repeat(auto-fill, minmax(min(100%, 19rem), 1fr)); gap: 0.75rem; margin: 0; padding: 0; list-style: none }

.bookmark {
  display: flex;
  flex-direction: column;
  gap: 0.15rem;
  margin: 0;
  padding: 0.9rem 1rem;
  border: 1px solid color-mix(in srgb, var(--who) 35%, transparent);
  border-radius: 12px;
  background: linear-gradient(150deg, color-mix(in srgb, var(--who) 16%, var(--well)), var(--well) 70%);
}

.guess { border-style: dashed; border-color: color-mix(in srgb, var(--who) 60%, transparent); background: var(--well) }
h4 { margin: 0; font: 600 1.15rem var(--font-heading); overflow-wrap: anywhere }
.next { display: flex; gap: 0.5rem; align-items: center; margin: 0 }
.next strong { color: var(--who); font-size: 1.4rem; overflow-wrap: anywhere }
small { color: var(--muted-foreground); font-size: 0.8rem }
.bar { display: flex; margin-block: auto 0.2rem; padding-block-start: 0.6rem; background: linear-gradient(var(--set-aside) 0 0) bottom / 100% 4px no-repeat }
.bar span { height: 4px; background: var(--who) }
.bar .faint { opacity: 0.45 }
