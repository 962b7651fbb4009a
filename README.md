# More Guests for Cake

This is a logic puzzle in a web page. Three guests may come, or four, or six, so you need three plans for cutting one cake. In each plan, every guest gets a connected piece with the same number of squares and the same number of cherries. A number on an edge says how many of the three plans cut there, but not which. Solve all three, and you watch each party get served.

There are twelve house cakes, of which the first is a lesson, and the page bakes fresh ones at three levels. You can play with a mouse, a finger or the keyboard, and your marks are kept in the browser.

## Start it, and make the first move

You need Stet and Node 22.15 or later. Stet's pages are experimental, and this one has been tried only in Chromium. Run this in the project's folder, and open http://127.0.0.1:8080.

    stet run --watch

A first visit opens the lesson, the Little Loaf. Here `o` is a square with one cherry, `%` has two and `.` has none.

    o o2o o
    2   2 1
    o1o2o1o
      3   2
    o .0%1o

No plan cuts the 0 in the bottom row, so the squares on either side of it stay together. They have two cherries, which makes them exactly one share for the party of six.

On the plan for six, click the middle of the bare square to the left of the 0. The page cuts round both squares, and that plan says "1 of 6 pieces finished". One of those cuts is on a 1, so the other two plans can't cut there, and the page joins those squares with icing. The next hint says "Party of four. These squares make exactly one share." "How to play" explains the rest, and lists the keys.

## The rules

### What must always hold

- Whatever is done during a trial, Take back leaves exactly the marks that there were when Try was pressed.
- A hint is never wrong. Check's count and the count of slips are exact, for the cake and the marks on show.
- "Served unaided" is never given for a solve that had help, and is never taken away. A tab that stays hidden never costs it.
- "Count my slips" changes the game only by showing its count.
- Choosing a cake or closing a dialog never changes any cake's marks, trial or help, except that a count that comes on show when a cake is chosen is help.
- A tab that the player isn't playing in never undoes anything that they did in another.
- An address always gives the same cake, since links and saved marks rely on it. A change to the baker or the solver mustn't alter that.

### Marks

- Dragging along the lines **cuts**, and dragging through squares **ices** them together. A tap on an edge cuts it, ices it or clears it, and a tap on a whole share cuts round it and ices it.
- When a number leaves no alternative, the mark is **carried** to the other plans. The page infers nothing else, so even a complete piece isn't cut out until the player asks.
- Only cuts decide whether a cake is solved. Icing is a note, and an open edge counts as uncut.
- Keys mark the plan on show, or in a wide window the one that the keyboard or the mouse last went to.
- A stroke is called off if a trial starts or ends, or the layout changes, while it's under way.
- Clear removes the marks and ends any trial, and is disabled when there's neither.

### Trials

- **Try** (T) starts a cake's one trial, in which new marks are in *pencil* and the others are *firm*. Its button becomes **Keep** (K), which makes the pencil marks firm, as does a move that solves the cake. **Take back** (B) removes them. Each of the three is one step for Undo.
- Pencil marks carry, raise warnings and finish pieces as firm ones do. A carried mark is in pencil exactly when the firm marks alone wouldn't carry it.
- Pencil cuts are dashed, and pencil icing has little crosses. A number's rim doesn't tell pencil from firm.
- Firm marks can't be changed during a trial. A tap or a key on one gets a remark, and a stroke passes over it.
- A trial is saved with its cake, even if it's empty. Marks in a save from before trials are firm.

### Hint, Check and the count of slips

- **Hint** points out a wrong mark, or else shows the easiest next step and its reason. It goes away when the player does something else, including Check, Try, Keep and Clear.
- In a trial, Hint points at a wrong firm mark first. "Do it" then takes the trial back and rubs that mark out, in one step.
- **Check** (M) counts the player's own firm marks that are wrong, without saying where. It needs a firm mark, and isn't a step for Undo. Its answer goes after eight seconds, or at the next change.
- The **count of slips** is Check's count, shown exactly when "Count my slips" is on, Check is enabled and the tab is in view, with or without the focus. It stays beside any hint or remark, and doesn't fade. It follows each change at once, and a stroke when it's let go, and a screen reader is told.
- The count is for all three plans, and is red when there's a slip. It's beside the cake's name in a wide window, and under the plan in a narrow one.
- **Count my slips** (S) is a switch in "How to play", saved once for all cakes and tabs. It's off in a new browser, and in a save from before the switch. Flipping it changes no marks, and isn't a step for Undo.
- S works in the lesson too, and while a cake is served or baked. In a tab that has missed a flip, it sets the opposite of what that tab had.

### Help

- **Help** is any use of Hint or Check on a cake, or its count of slips being on show, even as "No slips". A cake that's solved without help is **served unaided**. The switch alone isn't help, so that includes one that's solved all in pencil.
- Only a press of Clear or "Cut it again" forgets help, so a blank cake needs a mark first. Undoing that press brings the help back, and redoing it doesn't forget it again.
- The lesson has neither Try nor Check, and always counts as helped. A cake that was started or served before trials begins as helped.

### Cakes

- **Cakes** has the house cakes, which alone count toward "0 of 12 served". A square has up to two cherries, so that they matter even on a small cake.
- Under them, "Your fresh cakes" lists once each fresh cake that has been served or has marks, even in pencil, with the level that was ordered. Started ones come before Served ones, and within each, the one whose marks changed last comes first. Opening a cake, Try, Keep and the switch neither start it nor move it. Cakes that were saved before there was a list follow the rest, by level and number.
- A fresh cake's address holds the level that was ordered and a seed. Very seldom, as with `devious-9013`, it comes out easier, and is then labeled with the easier level while it's open.

### Double clicks

- A click or tap that closes a dialog, or leaves the table by "Next cake" or "Cut it again", may be the first half of a *double*. A second or third press does nothing at all if it begins within 0.75 seconds and 40 pixels of it. Two quick taps anywhere else both count, so they ice an edge.

### Several tabs

- Only the player's own move, flip of the switch, Hint or Check writes the save. The cake that was opened last, in any tab, is stored apart from it.
- So is each cake's note that its count was on show, which joins the save when that cake next changes. A note names the cake's *round*, which lasts from its first mark until it's blank again, so a late note can't bring back help that Clear has forgotten.

### Windows

- A window that's 960 pixels wide shows three plans. When it narrows, it shows the one that has the focus, even if a hint or the mouse is on another.
- In a short window, the guests go and the tabs shrink, and on a phone that's on its side, the words move beside the plan. A hint's pictures shrink to fit, and the lesson's opening stays above its board.
- Cakes opens with Close, the open cake and the bake buttons in view.
- When a cake is served, the table, the line that says so, the party tabs, "Cut it again" and "Next cake" are in view together. On an upright phone, the list of guests may run on below.

## What is proved

These hold for every cake and all marks. An *answer* is three plans of connected, equal shares that meet every number. rules/answer.stet defines it without the code of the judge or the solver.

- **Cakes.** A cake has just the squares and numbers that it was made from, with an edge wherever two squares share a side, and none is listed twice.
- **The judge** passes a cake exactly when the cuts on show are those of an answer.
- **Marks.** A mark is carried exactly when its number and the other plans leave no alternative. No marks can contradict a number, and a mark is refused only if it would, or if a trial is on and the edge has a firm one. So an edge that looks open takes either mark.
- **Warnings.** Marks that all agree with an answer never get a red warning. A plan that's cut into pieces no bigger than a share either passes or has one, and three fair plans either are an answer or have a number ringed.
- **The solver** makes only marks that are in every answer, so a cake that it finishes has just one.
- **Hints.** If any mark is wrong, a hint points at one that is, and otherwise its marks are all in the answer. In a trial, it asks for Take back exactly when a firm mark is wrong, and then points at one. Rubbing out that mistake leaves its edge open, unless it's a number that's marked on all three plans. A hint that's partly followed asks for nothing new.
- **Mistakes.** On a cake that the solver finishes at its level, a wrong mark always gets a hint, and Check's count, which is also the count of slips, is exact.
- **Trials.** Try records the marks that there are, and Take back leaves just those. No marking changes that record, and nor does a second Try, or a hint that doesn't ask for Take back. Every firm mark stays on show, and a mark is in pencil exactly when the firm ones alone wouldn't show it. A move that solves the cake ends its trial.
- **Help.** Once a cake is marked as helped, no move, Undo or Redo forgets it. Clear and "Cut it again" do, except in the lesson.

These hold for every save, and are about one tab's change to the save that it last read. They don't stop another tab from writing over that change, as "Limits" explains.

- **Saving** a cake never alters another's marks, trial or help, makes any cake unserved, or flips the switch. It gives "Served unaided" exactly when the cake is solved and isn't marked as helped, and never takes that away. A cake that was started or served before trials opens as helped.
- **The fresh list** has each fresh cake that has marks or has been served, once, and no others, and each entry's address names its own cake. Started comes before Served, and within each, a later change comes first. Saving a cake makes it the latest just when its marks have changed.
- **A count's note** is never help on a blank cake. On one with marks, it's help exactly when it names the cake's round, or the save names none. A cake's round changes only while it's blank.

The compiler also checks that nothing writes to the browser's storage except by way of a move, Undo, Redo, Clear, the switch, Hint, Check, or the two functions that store the last cake opened and a count's note.

Every bake checks that the solver finishes the fresh cake at the level on its label, and at no easier one. So each fresh cake has exactly one answer.

## What is only tested

The proofs cover the rules, and not the page that uses them. None says that a tap or a key reaches the right rule with the right marks, what the page then draws, or that it never hangs or crashes. So the gestures, the keys, the focus, Undo, the warnings' words and all that's drawn are only tested, and so are these:

- **Cakes.** The solver finishes each house cake at its level and no easier, and a separate brute force finds one answer to each, and to a sample of fresh ones. The baker finishes, a sample are as hard as was ordered, and a level counts the shapes that a step needs. Each house cake's address, and a sample of fresh ones, give the cake that they always have. Cakes shows the fresh list with the right labels, and an entry opens its cake.
- **Hints.** There's always a next hint, on every house cake and on a fresh one from each tin at each level. "Do it" makes its marks, and a separate checker finds its words true through a game of each house cake.
- **Trials.** The move that solves a cake keeps its pencil marks, and other marking leaves the trial on. Pencil marks are drawn and spoken as such.
- **The count and help.** The count shows at the right times, for the right marks. Hint, Check and the count mark the cake as helped in every tab, through any hiding, freezing and reloading, and each round gets a new name. After each step, every test of the page checks that no count is on show for a cake that isn't marked as helped.
- **Saving.** Marks, trials, plain Served and the switch come back the same, from today's save and from older ones, and all that's stored keeps its keys and its form.
- **Tabs.** A tab that has missed a save takes it in before it makes a change or shows Cakes. Only the player's actions write the save, and nothing that an idle tab writes changes it or the player's screen, however late. Scripts also make quick moves beside a real second tab.
- **Doubles.** The second half does nothing, at random places in both dialogs and on the table's buttons, and a later or farther press counts.
- **Windows.** The plan, its share, the tabs, the buttons, the count and all of a hint or remark are in view together, and the board stays still. That's tried through whole games at 360x640 and 800x380, where a square is at least 36 pixels wide, and with the longest words in thirteen windows. Cakes, the table and the switch are tried in those too.

Touch is emulated, and no real screen reader has been tried.

## Limits

- All marks, trials and servings, and the switch, are one value in the browser's local storage, which has no lock. If the player acts in two tabs at nearly the same instant, even on different cakes, the later save may win. The other move, flip, Hint or Check is then lost, and a lost move empties that tab's Undo. The risk lasts for as long as a tab takes to handle a press and the other to hear of it. That was under 50 ms with the processor slowed fourfold, but nothing bounds it on a busy computer.
- A version of the page from before trials drops what it doesn't know when it saves, after a rollback or in a tab that was left open. Pencil marks then become firm, "Served unaided" becomes Served, and only started and served cakes count as helped.
- A version from before the switch turns "Count my slips" off when it saves.
- A version from before rounds doesn't see a count's help until that cake has next changed in this one. It drops the rounds when it saves, so a started cake then counts as helped if it has ever shown a count.
- A browser that's killed may lose its last minute.
- A save that can't be read starts the game afresh.
- A held key repeats, so holding S may leave the switch either way.
- The letter keys need a Latin layout.
- A window that's smaller than 360x640 upright, 640x360 on its side or 960x520 with three plans may have to be scrolled, since the board stops shrinking.

## The code

    stet test           # runs the tests, some of them in Chromium
    stet test --scripts # also plays the built page in real time, which needs Python 3
    stet prove          # proves the claims
    stet release        # writes the site to site/dist, which works from any folder

| In site/src | What it has |
|-|-|
| rules/ | Cakes, marks, carrying, trials, the judge and the warnings, and what an answer is |
| solver/ | Deductions of the kind that a person makes, their proofs, and a brute force to check them |
| bakery/ | The house cakes, and the baker of fresh ones |
| play/ | Gestures, moves, hints, Check, help, the save and wording, as plain functions |
| state/ | The page's vars, with a file for each job. Start at game.stet |
| views/ | The HTML and SVG, each view beside its styles |
| *.tests, fitting/ | Tests that play the page, and those that measure what's in view |
| testing/ | The helpers that those tests share |

The top of play/progress.stet says what each older save lacks, and the top of site/style.css lists the layouts.

The page uses Stet's look, dialog, tabs, shortcuts, icons and undo. It leaves out toasts, since remarks belong beside the hints, and tooltips, since the buttons have labels on a wide screen. "Your fresh cakes" is a list of links in one fixed order, so it doesn't use data_table.
