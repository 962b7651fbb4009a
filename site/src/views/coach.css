.coach {
  grid-area: coach;
  display: flex;
  align-items: center;
  gap: 0.5rem 1.5rem;
  min-height: 5.5rem;
  padding: 0.6rem 1rem 0.6rem 1.25rem;
  border-radius: 18px;
  background: var(--paper);
  box-shadow: var(--lift);
}

.advice { flex: 1; min-width: 0 }
.advice p { margin: 0; font-size: 1.05rem; line-height: 1.35 }
/* The buttons stay under the pointer when a long hint makes the bar taller. */
.tools { display: grid; grid-template-columns: repeat(4, auto); align-self: start; gap: 0.125rem 0.25rem }
:global(.lesson) .tools { margin-top: 1.15rem }
.hint-button { grid-area: 1 / 4; min-width: 5.75rem }

/* Try has the room that Keep and Take back will need, so no other button moves. */
.trial { display: flex; grid-column: span 3; border-radius: 12px }
.trial button { flex: 1 1 auto }
.trial.on { background: var(--graphite-pale); outline: 2px dashed var(--graphite); outline-offset: -2px }
.trial.on button { color: var(--ink) }

.controls { display: flex; flex-wrap: wrap; gap: 0.4rem 1.25rem; margin: 0; padding: 0; list-style: none }
.controls li { display: flex; flex: 1 1 10rem; align-items: center; gap: 0.6rem; max-width: 18rem; margin: 0; line-height: 1.3 }
.controls svg { flex: none; width: 2.75rem; height: 2.75rem; fill: none; stroke-linecap: round; stroke-linejoin: round }
.controls rect { fill: var(--sponge) }
.lines { stroke: #c99b55; stroke-width: 1.5; stroke-dasharray: 0 4 }
.knife { stroke: var(--chocolate); stroke-width: 3.5 }
.icing { stroke: var(--flavor); stroke-width: 15 }
.touch { fill: white; stroke: var(--flavor-deep); stroke-width: 3 }

@media (width < 60rem) { /* narrow */
  .coach { flex-direction: column-reverse; align-items: stretch; padding: 0.5rem 0.75rem }

  /* A hint's pictures get whatever room its words leave. */
  .coach:has(:global(.shapes)) { flex: 1; max-height: 16rem }
  .advice { display: grid; align-content: start }
  .advice:has(:global(.shapes)) { align-content: stretch }

  .tools, :global(.lesson) .tools { display: flex; align-self: stretch; gap: 0; margin: 0 }
  .tools .ghost { flex: 1; min-width: 0; gap: 0.25rem; padding-inline: 0 }
  .tools .trial { flex: 2.6; min-width: 0 }
  .tools .trial .ghost { flex: 1 1 auto }
  .advice p { font-size: 0.9rem }
  .controls { gap: 0.15rem 1rem }
  .controls li { flex-basis: 15rem }
  .controls svg { width: 1.6rem; height: 1.6rem }
}

@media (width < 60rem) and (height < 50rem), (height < 40rem) { /* compact */
  .coach { gap: 0.25rem 1rem; padding: 0.25rem 0.625rem 0.375rem; border-radius: 14px }
  .tools button { height: 2.25rem; min-height: 0; font-size: 0.875rem }
}

/* An upright phone has no height for a second row of buttons, so each word goes under its icon. */
@media (width < 37rem) { /* upright */
  .tools:has(.trial) button { flex-direction: column; gap: 0.125rem; padding: 0; font-size: 0.75rem; line-height: 1 }
  .tools:has(.trial) .hint-button { flex: 1.1; min-width: 0 }
}

@media (37rem <= width < 60rem) and (height < 40rem) { /* sideways */
  .tools { display: grid; grid-template-columns: repeat(3, 1fr) auto }
  .coach:has(:global(.shapes)) { max-height: none }
}
