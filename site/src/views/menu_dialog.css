/* The scroll padding keeps a cake that has the focus from going under the header or the bake buttons. */
.menu { width: min(58rem, 100vw - 1.5rem); max-width: none; padding-block: 0; scroll-padding-block: 5rem 8rem }

/* Close stays at the dialog's head, however far down the open cake is. */
header {
  position: sticky;
  top: 0;
  z-index: 1;
  display: flex;
  align-items: center;
  gap: 1rem;
  margin: 0;
  padding: 1.5rem 0 0.5rem;
  background: var(--paper);
}

header h2 { flex: none; margin: 0 }
header p { flex: 1; margin: 0; color: var(--muted-foreground) }

ul {
  display: grid;
  grid-template-columns: repeat(auto-fill, minmax(7.75rem, 1fr));
  gap: 0.6rem;
  margin: 0.5rem 0 0;
  padding: 0;
  list-style: none;
}

li { margin: 0 }

a {
  display: grid;
  align-content: start;
  justify-items: center;
  height: 100%;
  padding: 0.6rem 0.25rem;
  border: 2px solid transparent;
  border-radius: 14px;
  background: color-mix(in srgb, var(--flavor) 12%, var(--paper));
  color: var(--ink);
  text-align: center;
  text-decoration: none;
}

a:hover, a[aria-current] { border-color: var(--flavor) }
a svg { width: 100%; height: 6rem; margin-bottom: 0.3rem }
a strong { font-size: 0.9rem }
a small { color: var(--ink) }
.served { font-weight: 700 }

/* The bake buttons stay at the dialog's foot until the house cakes have been scrolled past. */
.fresh {
  position: sticky;
  bottom: 0;
  display: flex;
  flex-wrap: wrap;
  align-items: center;
  gap: 0.5rem;
  margin-top: 0.5rem;
  padding: 0.5rem 0 1rem;
  background: var(--paper);
}

.fresh p { flex: 1 1 20rem; max-width: none; margin: 0 }
.fresh button { background: var(--awning); color: var(--ink) }

h3 { margin: 0; font: 700 1.15rem var(--font-heading) }

/* The list scrolls by itself, so the buttons above it stay near, wherever the open cake is in it. */
.fresh-cakes {
  grid-template-columns: repeat(auto-fill, minmax(8.5rem, 1fr));
  max-height: min(18rem, 40dvh);
  margin: 0.25rem -0.25rem 1rem;
  padding: 0.25rem;
  overflow-y: auto;
}

.fresh-cakes a { align-content: center; padding: 0.35rem 0 }

@media (width < 37rem) { /* upright */
  .fresh p { font-size: 0.875rem; line-height: 1.3 }
  .fresh button { flex: 1 1 0; min-width: 0; gap: 0.25rem; padding-inline: 0 }
}

/* On a phone that's on its side, both ends shrink to leave room for a whole row of cakes. */
@media (width >= 37rem) and (height < 30rem) { /* very low */
  .menu { scroll-padding-block: 3.5rem 4rem }
  header { padding: 0.5rem 0 0.25rem }
  .fresh { padding-bottom: 0.5rem }
  .fresh p { flex-basis: 10rem; font-size: 0.875rem; line-height: 1.3 }
}
