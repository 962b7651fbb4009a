/* The drawing has to fill its element exactly, since the pointer is measured against that. */
.board { width: min(100%, var(--board-height) * var(--aspect)); margin: auto }

svg {
  display: block;
  width: 100%;
  border-radius: 12px;
  cursor: crosshair;
  touch-action: none;
  user-select: none;
  -webkit-user-select: none;
  -webkit-tap-highlight-color: transparent;
}

svg:focus { outline: none }
svg:focus-visible { outline: 2px solid var(--flavor-deep); outline-offset: -2px }

/* Shapes come and go under a finger, so the whole drawing takes its events. */
svg :global(*) { pointer-events: none }

.pointed-edge { fill: none; stroke: var(--flavor-deep); stroke-width: 24; stroke-linecap: round; opacity: 0.35 }
.pointed-square { fill: var(--flavor-deep); opacity: 0.14 }

.trouble { fill: none; stroke: #e0231c; stroke-width: 9; opacity: 0.4 }
.short { fill: none; stroke: #e0231c; stroke-width: 7 }
.ready { fill: none; stroke: var(--flavor-deep); stroke-width: 5; stroke-dasharray: 10 10 }

@media (prefers-reduced-motion: no-preference) {
  .ready { animation: beckon 1s ease-in-out infinite alternate }
}

@keyframes beckon {
  to { opacity: 0.4 }
}
