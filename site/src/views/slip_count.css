.slips { justify-self: end }

span {
  display: block;
  margin-inline: 0.375rem 0;
  padding: 0.2em 0.55em;
  border: 1px solid;
  border-radius: 1rem;
  background: var(--paper);
  color: var(--ink);
  font-weight: 600;
  line-height: 1.25;
  white-space: nowrap;
}

.any { border-color: var(--alarm); background: var(--alarm); color: var(--paper) }

@media (width >= 60rem) {
  span { margin-inline: 0 0.5rem }
}
