.masthead { grid-area: masthead; display: flex; align-items: center; gap: 0.5rem }

h1 { display: flex; flex: 1; align-items: center; gap: 0.5rem; margin: 0; font-size: 1.9rem; white-space: nowrap }
h1 img { width: 1.2em; height: 1.2em }

.dish { display: flex; align-items: center; gap: 0.5rem; margin: 0 0.75rem 0 0 }
.dish.away { visibility: hidden }
.dish strong { font: italic 600 1.25rem var(--font-heading) }
.badge { background: var(--awning); color: var(--ink) }

button { background: var(--paper); box-shadow: var(--lift); color: var(--ink) }

@media (width < 60rem) { /* narrow */
  .masthead { display: grid; grid-template-columns: 1fr auto auto; gap: 0 0.4rem }
  h1 { gap: 0.25rem; font-size: 1.25rem }
  .dish { grid-area: 2 / 1; margin: 0 0 0 1.75rem }
  .dish strong { font-size: 1rem }
  button { grid-row: span 2 }

  /* The label is still there for a screen reader. */
  button span { position: absolute; width: 1px; height: 1px; overflow: hidden; clip-path: inset(50%) }
}

@media (width < 60rem) and (height < 50rem), (height < 40rem) { /* compact */
  h1 { font-size: 1rem; line-height: 1.2 }
  .dish { line-height: 1.2; white-space: nowrap }
  .dish strong { font-size: 0.9rem }
  .badge { padding-block: 0; font-size: 0.75rem }
  button { height: 2.25rem; min-height: 0 }
}
