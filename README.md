# More Guests for Cake

A logic puzzle. Three guests may come, or four, or six, so you need three plans for cutting one cake. In each plan, every guest gets a connected piece with the same number of squares and the same number of cherries. A number on an edge says how many of the three plans cut there, but not which. Solve all three, and you watch each party get served.

There are twelve house cakes, of which the first is a lesson, and the page will bake fresh ones at three levels. Your marks are kept in the browser.

- **Cut** by dragging along the lines, and **ice** squares together by dragging through them.
- **Tap** an edge to cut it, ice it or clear it. Tap the middle of a whole share to cut round it and ice it.
- When a number leaves no alternative, the mark is **carried** to the other plans.
- **Hint** shows the easiest next step and the reason for it, or points out a wrong mark.
- It also works on a phone, and from the keyboard. "How to play" lists the keys.

It's written in Stet, whose pages are experimental. It has been tried only in Chromium. To run it, you need Node 22.15 or later.

    stet run --watch    # serves it at http://127.0.0.1:8080
    stet test           # runs the tests, some of them in Chromium
    stet prove          # proves the claims
    stet release        # writes the site to site/dist, which works from any folder

## The rules that it keeps

These are **proved**, for every cake and all marks, of the functions in site/src/rules:

- The judge passes a cake only if, in each plan, every piece is connected and has exactly one guest's share of the squares and of the cherries, and the plan's cuts are just the borders between its pieces.
- It passes a cake only if each number equals the count of plans that cut its edge.
- It passes every answer that meets those two rules.
- A plan shows a cut that the player didn't make exactly when the edge's number and the other plans leave no alternative. The same goes for icing.
- No marks can contradict a number. A mark is refused only if it would, so one can always be rubbed out, and an edge that looks open takes either mark.

These are **only tested**:

- Each cake has one solution, which can be reached without guessing. A separate brute-force solver confirms that for all the house cakes and a sample of fresh ones. The baker has the deducing solver finish every cake that it hands out, but that solver's reasoning isn't proved.
- Hints are right, and lead to the end from a half-played cake.
- The warnings about unfair pieces, the gestures, Undo, saving, and all that's drawn, including that the page serves a cake when the judge passes it.

## Choices

- The page infers nothing but what the numbers carry. Even a piece that's plainly complete isn't cut out until the player asks.
- Only cuts decide whether a cake is solved. Icing is a note, and an edge that's left open counts as uncut.
- A square has up to two cherries, so that they matter even on a cake of twelve squares.
- A fresh cake's address holds its level and seed. A change to the baker or the solver can change the cake that an old address gives.
- It uses Stet's look, dialog, tabs, shortcuts, icons and undo. It leaves out toasts, since remarks belong in the advice bar beside the hints, and tooltips, since on a wide screen the buttons already have labels.

## The code

| In site/src | What it has |
|-|-|
| rules/ | Cakes, marks, carrying and the judge, with all of the claims |
| solver/ | Deductions of the kind that a person makes, and the brute force that checks them |
| bakery/ | The house cakes, and the baker of fresh ones |
| play/ | Gestures, moves, hints, saved progress and wording, as plain functions |
| state/ | The page's vars |
| views/ | The HTML and SVG, each view beside its styles |
