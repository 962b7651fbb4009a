.masthead { display: flex; align-items: center; gap: 0.5rem }

h1 { display: flex; flex: 1; align-items: center; gap: 0.5rem; margin: 0; font-size: 1.9rem; white-space: nowrap }
h1 img { width: 1.2em; height: 1.2em }

.dish { display: flex; align-items: center; gap: 0.5rem; margin: 0 0.75rem 0 0 }
.dish strong { font: italic 600 1.25rem var(--font-heading) }
.badge { background: var(--awning); color: var(--ink) }

button { background: var(--paper); box-shadow: var(--lift); color: var(--ink) }
