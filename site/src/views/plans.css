.plans { display: grid; grid-template-columns: repeat(3, minmax(0, 1fr)); gap: 1rem; margin: 0; padding: 0; outline: none }

/* A tab keeps the focus when the window widens. It's out of sight, so its plan wears the ring. */
.switcher:not(:focus-within) { display: none }

.switcher.sr-only:has(:global(:focus-visible)) + .plans {
  &.on-three > :global(.party-three), &.on-four > :global(.party-four), &.on-six > :global(.party-six) {
    outline: 2px solid var(--flavor-deep);
  }
}

.narrow .switcher { --miniature-height: 3rem; display: block; margin-bottom: 0.5rem }
.narrow .plans { grid-template-columns: minmax(0, 1fr) }

@media (width < 60rem) and (height < 50rem), (height < 40rem) { /* compact */
  .plans { gap: 0.5rem }
  .narrow .switcher { margin-bottom: 0.25rem }
}

@media (37rem <= width < 60rem) and (height < 40rem) { /* sideways */
  main { display: contents }
  .switcher { grid-area: tabs; margin-top: 0.25rem }
  .plans { grid-area: premise / plan / plan }
  :global(.lesson) .plans { grid-area: plan }
}
