.welcome {
  display: grid;
  grid-template-columns: repeat(auto-fit, minmax(min(100%, 24rem), 1fr));
  gap: 2rem 4rem;
  align-items: start;
  max-width: 72rem;
  margin-inline: auto;
  padding: clamp(1.5rem, 8vh, 5rem) clamp(1rem, 4vw, 2rem) 2rem;
}

.pitch { display: grid; gap: 1.4rem; justify-items: start }
.pitch > * { margin: 0 }
h1 { font-size: clamp(2.3rem, 4.6vw, 3.7rem); line-height: 1; letter-spacing: -0.02em }
h1 em { color: var(--lamp) }
.lead { font-size: 1.15rem; line-height: 1.5 }
.steps { display: grid; gap: 0.6rem; margin: 0; padding-inline-start: 1.3rem; color: var(--muted-foreground) }
.steps strong { color: var(--foreground) }
details p { margin-block-start: 0.5rem; color: var(--muted-foreground) }
.privacy { display: flex; gap: 0.5rem; align-items: center }

figure { grid-column: 1 / -1; margin: 0 }
figcaption { padding-block-start: 0.4rem; color: var(--muted-foreground); text-align: center }
.teaser { height: 13rem }

@media (width < 44rem) {
  .teaser { height: 9rem; --mark-width: 1px }
}
