@import "stet/look";

@palette { color: #b8243f; gray: warm }

:root {
  --font-heading: "Iowan Old Style", "Palatino Linotype", Palatino, Georgia, "Liberation Serif", serif;
  --radius: 12px;

  --cloth: light-dark(#fdf3e4, #241a1a);
  --gingham: light-dark(rgb(226 132 120 / 0.07), rgb(255 200 180 / 0.022));
  --paper: light-dark(#fffdf9, #342726);
  --ink: light-dark(#43261a, #f8ebdd);
  --alarm: light-dark(#b3170f, #ff9a8f);
  --lift: 0 1px 2px rgb(74 40 24 / 0.1), 0 8px 24px -8px rgb(74 40 24 / 0.25);

  /* A cake is the same color by day and by night. */
  --sponge: #f8dfa9;
  --chocolate: #43261a;
  --flavor: #d9536f;
}

/* Strawberry for three, pistachio for four and blueberry for six. The levels borrow them. */
.party-three, .level-tricky {
  --flavor: #f78fae;
  --flavor-pale: #ffd3df;
  --flavor-deep: #d93d6e;
  --awning: light-dark(#ffdde6, #6a3043);
}

.party-four, .level-lesson, .level-gentle {
  --flavor: #86cd8f;
  --flavor-pale: #cdf0cf;
  --flavor-deep: #2f9150;
  --awning: light-dark(#d8f0d6, #2f5239);
}

.party-six, .level-devious {
  --flavor: #a69cf2;
  --flavor-pale: #dcd8ff;
  --flavor-deep: #5f4fd0;
  --awning: light-dark(#e3dffd, #453d78);
}

body {
  background:
    repeating-linear-gradient(0deg, var(--gingham) 0 28px, transparent 28px 56px),
    repeating-linear-gradient(90deg, var(--gingham) 0 28px, transparent 28px 56px),
    var(--cloth);
  color: var(--ink);
}

h1, h2, h3 { color: var(--ink); letter-spacing: 0 }

.page {
  --board-height: max(18rem, 100dvh - 20rem);

  display: flex;
  flex-direction: column;
  gap: 1rem;
  max-width: 96rem;
  min-height: 100dvh;
  margin: auto;
  padding: 1rem 1.5rem;
}

dialog { background: var(--paper); color: var(--ink) }
dialog h2 { font: 700 1.5rem var(--font-heading) }
:root:has(:modal) { overflow: hidden }

/* The lesson has its premise to make room for. */
.page.lesson { --board-height: max(16rem, 100dvh - 25rem) }

@media (width < 60rem) {
  .page { --board-height: max(19rem, 100dvh - 29rem); gap: 0.5rem; max-width: 40rem; padding: 0.5rem }
  .page.lesson { --board-height: max(13rem, 100dvh - 37rem) }
}
