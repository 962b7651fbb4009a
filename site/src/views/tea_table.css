.tea-table { display: block; width: 100%; max-height: var(--table-height) }

.cloth { fill: var(--awning); filter: drop-shadow(0 10px 14px rgb(74 40 24 / 0.25)) }
.lace { fill: none; stroke: var(--awning); stroke-width: 30; stroke-dasharray: 0 27.49; stroke-linecap: round }
.china { fill: #fffdf9; filter: drop-shadow(0 4px 4px rgb(74 40 24 / 0.25)) }
.gilding { fill: none; stroke: var(--flavor); stroke-width: 2.5 }
.teapot { fill: var(--flavor-deep) }
.handle { fill: none; stroke: var(--flavor-deep); stroke-width: 7 }
.cameo { clip-path: circle(54px at 0 3px) view-box }

.plate, .helping { visibility: hidden }
.plate { scale: 0.5 }
.served .plate { visibility: visible; scale: 1 }
.served .helping { visibility: visible }
.served .stand { opacity: 0 }

@media (prefers-reduced-motion: no-preference) {
  .stand { transition: opacity 0.5s }
  .plate { transition: scale 0.5s ease-out }

  .helping {
    transition: 1s cubic-bezier(0.5, 0, 0.2, 1) calc(var(--seat) * 60ms);
    transition-property: translate, scale;
  }

  .diner { animation: arrive 0.45s cubic-bezier(0.3, 1.6, 0.6, 1) calc(var(--seat) * 120ms) backwards }
  .whole-cake { animation: appear 0.5s }
  .slicing :global(path) { animation: slice 0.6s ease-in; stroke-dasharray: 100 }
}

@keyframes arrive {
  from { scale: 0 }
}

@keyframes appear {
  from { opacity: 0 }
}

@keyframes slice {
  from { stroke-dashoffset: 100 }
}
