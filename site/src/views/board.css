/* The drawing has to fill its element exactly, since the pointer is measured against that. */
.board { width: min(100%, var(--board-height) * var(--aspect)); margin: auto }

svg {
  display: block;
  width: 100%;
  border-radius: 12px;
  cursor: crosshair;
  touch-action: none;
  user-select: none;
  -webkit-user-select: none;
  -webkit-tap-highlight-color: transparent;
}

/* Shapes come and go under a finger, so the whole drawing takes its events. */
svg :global(*) { pointer-events: none }

.pointed-edge { fill: none; stroke: var(--flavor-deep); stroke-width: 24; stroke-linecap: round; opacity: 0.35 }
.pointed-square { fill: var(--flavor-deep); opacity: 0.14 }
