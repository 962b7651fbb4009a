.oven { display: grid; flex: 1; place-content: center; justify-items: center; padding-bottom: 5rem }
svg { width: 12rem }
p { margin: 1rem 0; font: italic 1.4rem var(--font-heading) }

.body { fill: #e9788f }
.knobs { stroke: #fffdf9; stroke-width: 9; stroke-linecap: round }
.window { fill: #7a3a1c }
.batter { fill: var(--sponge) }
.tin { fill: #cfc6c0 }

@media (prefers-reduced-motion: no-preference) {
  .batter { animation: rise 1.2s ease-in-out infinite alternate }
}

@keyframes rise {
  from { translate: 0 7px }
}
