/* The table gets the height that the rest leaves. The scroll margin stops the focus from moving the page. */
.serving {
  --table-height: calc(100dvh - 7rem);

  display: grid;
  grid-template-columns: minmax(0, 46rem) 26rem;
  align-items: center;
  justify-content: center;
  gap: 2rem;
  scroll-margin-top: 7rem;
}

.serving:focus { outline: none }
.stage { margin: 0; padding: 0 }

.bill { display: grid; gap: 1rem; padding: 1.5rem; border-radius: 18px; background: var(--paper); box-shadow: var(--lift) }
.kicker { margin: 0; color: var(--primary-text); font-weight: 600 }
h2 { margin: 0; font: 700 1.55rem / 1.25 var(--font-heading) }

/* There's room for six, so that the buttons stay still as guests arrive. */
.guest-list { min-height: 15rem; margin: 0; padding: 0; list-style: none }
.guest-list li { display: flex; align-items: center; gap: 0.6rem; height: 2.5rem; margin: 0; border-bottom: 1px dotted var(--flavor) }
.guest-list svg { width: 2.1rem; height: 2.1rem; border-radius: 50%; background: var(--flavor-pale) }
.guest-list span { margin-left: auto }

footer { display: flex; justify-content: space-between }

@media (width < 60rem) { /* narrow */
  .serving { --miniature-height: 3.75rem; --table-height: max(22rem, 100dvh - 22rem); grid-template-columns: minmax(0, 1fr); gap: 0.25rem }
  .bill { gap: 0.75rem; padding: 1rem }
  h2 { font-size: 1.3rem }
  .guest-list { order: 1; min-height: 0 }
}

/* On a phone that's on its side, and in any window as short, the words are small and beside the table. */
@media (width >= 37rem) and (height < 40rem) { /* low */
  .serving { --table-height: max(16rem, 100dvh - 3.5rem); grid-template-columns: minmax(0, var(--table-height)) clamp(20rem, 45vw, 26rem); gap: 0.5rem }
  .bill { gap: 0.375rem; padding: 0.5rem 0.625rem; border-radius: 14px; font-size: 0.875rem }
  h2 { font-size: 1.1rem }

  .guest-list { --row: clamp(1.4rem, (100dvh - 15rem) / 6, 2.5rem); order: 1; min-height: calc(6 * var(--row)) }
  .guest-list li { height: var(--row) }
  .guest-list svg { width: auto; height: 85% }
}
