.slips { justify-self: end }

span {
  display: block;
  padding: 0.2em 0.55em;
  border: 1px solid;
  border-radius: 1rem;
  background: var(--paper);
  color: var(--ink);
  font-weight: 600;
  line-height: 1.25;
  white-space: nowrap;
}

.any { border-color: var(--alarm); background: var(--alarm); color: var(--paper) }

@media (width < 60rem) { /* narrow */
  span { margin-left: 0.375rem }
}

/* The title and a fresh cake's name leave little room in a window that's only just wide enough. */
@media (60rem <= width < 76rem) { /* snug */
  span { font-size: 0.8125rem }
}
