.grid { fill: none; stroke: #c99b55; stroke-width: 3; stroke-dasharray: 0 10; stroke-linecap: round }

.number-badge { transition: scale 0.3s }
.number-badge circle { fill: white; stroke: rgb(74 40 24 / 0.2); stroke-width: 1 }
.number-badge text { fill: var(--chocolate); font: 800 25px var(--font-sans); text-anchor: middle }
.number-badge.settled { scale: 0.9 }
.number-badge.settled text { fill: #7d6657; font-weight: 600 }

.arc { fill: none }
.arc.open { stroke: var(--chocolate) }
.arc.cut { stroke: var(--flavor-deep) }

.ripple { fill: none; stroke: var(--flavor-deep); stroke-width: 5; opacity: 0 }

@media (prefers-reduced-motion: no-preference) {
  .ripple { animation: ripple 0.9s ease-out }
}

@keyframes ripple {
  from { opacity: 1 }
  to { scale: 2.8 }
}
