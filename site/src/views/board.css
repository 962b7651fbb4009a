/* The drawing has to fill its element exactly, since the pointer is measured against that. */
.board { width: min(100%, var(--board-height) * var(--aspect)); margin: auto }
svg { display: block; width: 100%; border-radius: 12px; user-select: none; -webkit-user-select: none }
