@import "stet/look";

/*
 * The layouts. With no query, the window is wide, and has three plans side by side. The others
 * change that, and several can apply at once. CSS can't name a query, so each sheet spells one just
 * as it is here, with its name after it. A rem is 16 pixels.
 *
 * snug: (60rem <= width < 76rem)
 *   Three plans only just fit.
 * narrow: (width < 60rem)
 *   One plan is on show, with tabs for the others. state/screen.stet has this query too.
 * upright: (width < 37rem)
 *   It's as narrow as a phone, so rows of buttons are squeezed.
 * compact: (width < 60rem) and (height < 50rem), (height < 40rem)
 *   Height is scarce, so the guests go, and the tabs and the spacing shrink.
 * small print: (width < 60rem), (height < 44rem)
 *   A hint's words are smaller.
 * low: (width >= 37rem) and (height < 40rem)
 *   The boards get most of the height, and the table's words are small and beside it.
 * sideways: (37rem <= width < 60rem) and (height < 40rem)
 *   It's narrow and low, like a phone on its side, so the words are beside the plan.
 * very low: (width >= 37rem) and (height < 30rem)
 *   The head and the foot of Cakes shrink.
 */

@palette { color: #b8243f; gray: warm }

:root {
  --font-heading: "Iowan Old Style", "Palatino Linotype", Palatino, Georgia, "Liberation Serif", serif;
  --radius: 12px;

  --cloth: light-dark(#fdf3e4, #241a1a);
  --gingham: light-dark(rgb(226 132 120 / 0.07), rgb(255 200 180 / 0.022));
  --paper: light-dark(#fffdf9, #342726);
  --ink: light-dark(#43261a, #f8ebdd);
  --alarm: light-dark(#b3170f, #ff9a8f);
  --graphite: light-dark(#4b5563, #c5ccd6);
  --graphite-pale: light-dark(#eceef2, #45464d);
  --lift: 0 1px 2px rgb(74 40 24 / 0.1), 0 8px 24px -8px rgb(74 40 24 / 0.25);

  /* A cake is the same color by day and by night. */
  --sponge: #f8dfa9;
  --chocolate: #43261a;
  --flavor: #d9536f;
}

/* Strawberry for three, pistachio for four and blueberry for six. The levels borrow them. */
.party-three, .level-tricky {
  --flavor: #f78fae;
  --flavor-pale: #ffd3df;
  --flavor-deep: #d93d6e;
  --awning: light-dark(#ffdde6, #6a3043);
}

.party-four, .level-lesson, .level-gentle {
  --flavor: #86cd8f;
  --flavor-pale: #cdf0cf;
  --flavor-deep: #2f9150;
  --awning: light-dark(#d8f0d6, #2f5239);
}

.party-six, .level-devious {
  --flavor: #a69cf2;
  --flavor-pale: #dcd8ff;
  --flavor-deep: #5f4fd0;
  --awning: light-dark(#e3dffd, #453d78);
}

body {
  background:
    repeating-linear-gradient(0deg, var(--gingham) 0 28px, transparent 28px 56px),
    repeating-linear-gradient(90deg, var(--gingham) 0 28px, transparent 28px 56px),
    var(--cloth);
  color: var(--ink);
}

h1, h2, h3 { color: var(--ink); letter-spacing: 0 }

/*
 * A board gets the height that's left after everything else, with room kept for the longest hint,
 * so it never moves when words come and go. At 17.75rem, seven rows have squares of 36 pixels.
 */
.page {
  --board-height: max(18rem, 100dvh - 20rem);

  display: flex;
  flex-direction: column;
  gap: 1rem;
  max-width: 96rem;
  min-height: 100dvh;
  margin: auto;
  padding: 1rem 1.5rem;
}

dialog { background: var(--paper); color: var(--ink) }
dialog h2 { font: 700 1.5rem var(--font-heading) }
:root:has(:modal) { overflow: hidden }

/* The lesson has its premise to make room for. */
.page.lesson { --board-height: max(16rem, 100dvh - 25rem) }

/* A hint takes more lines in a window that's only just wide enough for three plans. */
@media (60rem <= width < 76rem) { /* snug */
  .page { --board-height: max(17.75rem, 100dvh - 23rem) }
  .page.lesson { --board-height: max(13rem, 100dvh - 27rem) }
}

@media (width < 60rem) { /* narrow */
  .page { --board-height: max(19rem, 100dvh - 30rem); gap: 0.5rem; max-width: 40rem; padding: 0.5rem }
  .page.lesson { --board-height: max(13rem, 100dvh - 37rem) }
}

@media (width < 60rem) and (height < 50rem), (height < 40rem) { /* compact */
  .page { --board-height: max(17.75rem, 100dvh - 22.25rem); gap: 0.25rem; padding: 0.25rem 0.5rem }
  .page.lesson { --board-height: max(9rem, 100dvh - 28rem) }
}

@media (width >= 37rem) and (height < 40rem) { /* low */
  .page { --board-height: max(17.75rem, 100dvh - 14.75rem) }
  .page.lesson { --board-height: max(9rem, 100dvh - 19rem) }
}

/* The plan has the left half, and the words have the right. */
@media (37rem <= width < 60rem) and (height < 40rem) { /* sideways */
  .page:has(.coach) {
    --board-height: max(17.75rem, 100dvh - 4.5rem);

    display: grid;
    grid-template:
      "premise masthead" auto
      "premise tabs" auto
      "premise coach" auto
      "plan coach" 1fr
      / minmax(19.5rem, 1fr) minmax(0, 1fr);
    gap: 0 0.5rem;
    max-width: none;
  }

  .page.lesson:has(.coach) { --board-height: max(9rem, 100dvh - 11.5rem) }
}
