/* The margins hold the labels. */
.plot { position: relative; margin: 5px 5px 1.3rem var(--label-width, 3.4rem); border-radius: 2px; background: var(--well); box-shadow: 0 0 0 5px var(--well) }
svg { position: absolute; inset: 0; width: 100%; height: 100%; overflow: visible }
span { position: absolute; color: var(--muted-foreground); font-size: 0.7rem; line-height: 1; white-space: nowrap }
.down { right: calc(100% + 0.6rem); translate: 0 -50% }
.across { top: 0; height: calc(100% + 1.25rem); padding-inline-start: 0.25rem; border-inline-start: 1px solid #ffffff12; align-content: end }

path { fill: none; stroke: var(--who); stroke-width: var(--mark-width, 2px); vector-effect: non-scaling-stroke }
.ink-open { stroke: var(--open) }
.ink-set-aside { stroke: var(--set-aside) }
.ink-guest { stroke: var(--guest) }
.ink-guessed { opacity: 0.45 }
.ink-asked { stroke: white }

@media (width < 44rem) {
  .across:nth-of-type(even) { display: none }
}
