.party-card {
  display: grid;
  grid-template: auto 1fr auto / minmax(0, 1fr);
  overflow: hidden;
  border-radius: 18px;
  background: var(--paper);
  box-shadow: var(--lift);
}

/* The header is an awning, with a scalloped hem. */
header {
  position: relative;
  display: flex;
  align-items: center;
  justify-content: space-between;
  gap: 0.25rem;
  padding: 0.6rem 0.6rem 1rem 1rem;
  background:
    linear-gradient(var(--awning), var(--awning)) top / 100% calc(100% - 8px) no-repeat,
    radial-gradient(circle at 50% 0, var(--awning) 8px, transparent 8.5px) bottom / 16px 9px round no-repeat;
}

/* Neither sign of a trial takes up room, so the board stays still. The tag hangs on the hem. */
.on-trial { outline: 2px dashed var(--graphite) }

.trial-tag {
  position: absolute;
  bottom: -0.45rem;
  left: 50%;
  margin: 0;
  padding: 0 0.5rem;
  border-radius: 1rem;
  background: var(--graphite);
  color: var(--paper);
  font-size: 0.75rem;
  font-weight: 600;
  line-height: 0.9rem;
  white-space: nowrap;
  pointer-events: none;
  translate: -50%;
}

h2 { margin: 0; font-size: 1.25rem; line-height: 1.25 }
.share { margin: 0; font-size: 0.875rem; white-space: nowrap }

.guests { display: flex; min-width: 0; padding-right: 10px }
.guests svg { width: 46px; min-width: 0; height: 46px; margin-right: -10px; overflow: visible }

/* The last column is for the count of slips, which only pushes the words aside if they're long. */
footer {
  display: grid;
  grid-template-columns: 1fr auto 1fr;
  align-items: center;
  min-height: 3rem;
  padding: 0 1rem 0.4rem;
  color: var(--muted-foreground);
  font-size: 0.875rem;
  line-height: 1.25;
  text-align: center;
}

footer p, .finish { grid-column: 2; margin: 0 }
.complaint { color: var(--alarm); font-weight: 600 }
.finish { border-color: var(--flavor); border-radius: 2rem; background: var(--awning); color: var(--ink) }

/* A narrow card gives the share a line to itself, to leave room for the guests. */
@media (60rem <= width < 76rem) { /* snug */
  header { flex-wrap: wrap; gap: 0; padding-top: 0.4rem }
  header > :first-child { display: contents }
  .share { order: 1; width: 100% }
  .guests { flex: 1 1 0; justify-content: end }
  .guests svg { width: 34px; height: 34px; margin-right: -8px }
}

@media (width < 60rem) { /* narrow */
  footer { min-height: 2.625rem; padding-bottom: 0.25rem }
}

@media (width < 60rem) and (height < 50rem), (height < 40rem) { /* compact */
  .party-card { border-radius: 14px }
  header { padding: 0.125rem 0.6rem 0.5rem }
  header > :first-child { display: contents }
  h2 { font-size: 0.9rem; white-space: nowrap }
  .share { width: auto; font-size: 0.8125rem; line-height: 1.25 }
  .guests { display: none }
  footer { min-height: 2.125rem; padding: 0 0.5rem; font-size: 0.8125rem }
  .finish { height: 1.875rem; min-height: 0 }
}
