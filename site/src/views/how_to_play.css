.premise { grid-area: premise; display: flex; flex-wrap: wrap; align-items: center; gap: 0.4rem 3rem; padding: 0.25rem 0.25rem 0.5rem }
.premise p { flex: 1 1 22rem; margin: 0; font-size: 1.1rem; line-height: 1.4 }
.premise p + p, .ring { display: flex; align-items: center; gap: 0.6rem }
.premise svg, .ring svg { flex: none; width: 2.75rem; height: 2.75rem }

.how-to-play { width: min(46rem, 100vw - 1.5rem); max-width: none; font-size: 0.95rem }
.how-to-play header { display: flex; align-items: center; justify-content: space-between; margin: 0 }
.how-to-play h3 { margin: 1.1rem 0 0.3rem; font-size: 1.05rem }
.how-to-play p { max-width: none; margin: 0.5rem 0 }

.setting { display: flex; flex-wrap: wrap; align-items: center; gap: 0.15rem 1rem; margin: 0.5rem 0; padding: 0.5rem 0.75rem; border-radius: 12px; background: var(--cloth) }
.setting label { margin: 0; font-weight: 600 }
.setting small { flex: 1 1 16rem; color: var(--muted-foreground); line-height: 1.3 }

.example { display: grid; grid-template-columns: repeat(auto-fit, minmax(9rem, 1fr)); gap: 0.5rem }
.example figure { margin: 0 }
.example svg { display: block; width: 100% }
.example svg :global(.number-badge.settled) { scale: 1 }
.example figcaption { margin: 0; text-align: center }

@media (width < 60rem) { /* narrow */
  .premise { gap: 0.15rem; padding: 0 0.25rem }
  .premise p { font-size: 0.875rem; line-height: 1.3 }
  .premise svg { display: none }
}

@media (width < 60rem) and (height < 50rem), (height < 40rem) { /* compact */
  .premise { align-content: start; padding: 0 0.25rem 0.25rem }
  .premise p { font-size: 0.8125rem; line-height: 1.3 }
}
