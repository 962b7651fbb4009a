.sponge path { stroke-width: 12; stroke-linejoin: round }
.shadow { fill: black; stroke: black; opacity: 0.1 }
.side { fill: #dda95e; stroke: #dda95e }
.jam { fill: var(--flavor); stroke: var(--flavor) }
.top { fill: var(--sponge); stroke: var(--sponge) }

.icing path { stroke-width: 30; stroke-linejoin: round }
/* The seams keep the squares countable under the icing. */
.icing .seams { fill: none; stroke: var(--flavor); stroke-width: 2.5; stroke-dasharray: 0 18 64 18; opacity: 0.55 }
.finished .seams { stroke: var(--flavor-pale) }
.rim { fill: var(--flavor); stroke: var(--flavor) }
.glaze { fill: var(--flavor-pale); stroke: var(--flavor-pale) }
.finished .rim { fill: var(--flavor-deep); stroke: var(--flavor-deep) }
.finished .glaze { fill: var(--flavor); stroke: var(--flavor) }

.cuts { fill: none; stroke: var(--chocolate); stroke-width: 9; stroke-linecap: round }
.cuts.carried { stroke: #a8672c }

/* Pencil marks differ in shape, so they can be told from firm ones without their colors. */
.cuts.pencil { stroke: #39424f; stroke-dasharray: 7 11 7 0; stroke-linecap: butt }
.cuts.pencil.carried { stroke: #6b7686 }
.stitches { fill: none; stroke: #39424f; stroke-width: 3.25; stroke-linecap: round }

.cherry { fill: #c8142f; stroke: #8a0c20; stroke-width: 1.5 }
.shine { fill: white; opacity: 0.75 }
.stalk { fill: none; stroke: #3f6427; stroke-width: 3; stroke-linecap: round; stroke-linejoin: round }
