.shade { fill: #fffdf9; stroke: #fffdf9; stroke-width: 12; stroke-linejoin: round; opacity: 0.45 }

.to-ice { fill: var(--flavor); stroke: var(--flavor); stroke-width: 30; stroke-linejoin: round; opacity: 0.6 }
.to-cut { fill: none; stroke: var(--flavor-deep); stroke-width: 11; stroke-linecap: round }
.to-clear { fill: none; stroke: #e0231c; stroke-width: 7 }

@media (prefers-reduced-motion: no-preference) {
  .sketch { animation: flash 0.8s ease-in-out infinite alternate }
}

@keyframes flash {
  to { opacity: 0.25 }
}

.hint { display: flex; align-items: center; gap: 0.25rem 1rem }
.hint > :first-child { flex: 1 0 60% }
.hint p { margin: 0; font-size: 1.05rem; line-height: 1.35 }
.hint strong { color: light-dark(color-mix(in srgb, var(--flavor-deep) 80%, black), var(--flavor)) }
.hint .how { color: var(--muted-foreground); font-size: 0.875rem }

.shapes { display: flex; min-width: 0 }
.shapes svg { min-width: 0; height: 4.25rem }

@media (width < 60rem), (height < 44rem) { /* small print */
  .hint p { font-size: 0.9rem; line-height: 1.3 }
  .hint .how { font-size: 0.8125rem }
}

@media (width < 60rem) { /* narrow */
  .hint { flex-direction: column; align-items: stretch }
  .hint > :first-child { flex: none }
  .shapes { flex: 1; min-height: 2rem; max-height: 4.25rem; contain: size }
  .shapes svg { height: 100% }
}
