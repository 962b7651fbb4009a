# More Guests for Cake

A logic puzzle. Three guests may come, or four, or six, so you need three plans for cutting one cake. In each plan, every guest gets a connected piece with the same number of squares and the same number of cherries. A number on an edge says how many of the three plans cut there, but not which. Solve all three, and you watch each party get served.

There are twelve house cakes, of which the first is a lesson, and the page will bake fresh ones at three levels. Your marks are kept in the browser.

- **Cut** by dragging along the lines, and **ice** squares together by dragging through them.
- **Tap** an edge to cut it, ice it or clear it. Tap the middle of a whole share to cut round it and ice it.
- When a number leaves no alternative, the mark is **carried** to the other plans.
- **Hint** shows the easiest next step and the reason for it, or points out a wrong mark.
- **Try** starts a trial, in which new marks are in *pencil* and the others are *firm*. **Keep** makes the pencil marks firm, and **Take back** removes them.
- **Check** counts your firm marks that are wrong, without saying where.
- **Count my slips**, a switch in "How to play", keeps that count on show as you go.
- A cake that's solved without Hint, Check or the count of slips is **served unaided**.
- **Cakes** has the house cakes, and under them each fresh cake that has your marks or has been served.
- It also works on a phone, and from the keyboard. "How to play" lists the keys.

It's written in Stet, whose pages are experimental. It has been tried only in Chromium. To run it, you need Node 22.15 or later.

    stet run --watch    # serves it at http://127.0.0.1:8080
    stet test           # runs the tests, some of them in Chromium
    stet test --scripts # also plays two tabs at once in real time, which needs Python 3
    stet prove          # proves the claims
    stet release        # writes the site to site/dist, which works from any folder

## Trials, Check and help

These must always hold:

- Whatever is done during a trial, Take back leaves exactly the marks that there were when Try was pressed.
- Check's count is exact, and a hint is never wrong.
- "Served unaided" is never given for a solve that had help, and never taken away. So it never goes to a solve whose count the player could have seen, and a tab that stays hidden never costs it.
- The count of slips on show is exact, for the cake and the marks that are on show.
- For a player who never turns "Count my slips" on, the game plays as it would without the switch.

The rest of their rules:

- A cake has one trial at a time. Pencil marks carry, raise warnings and finish pieces as firm ones do, and a carried mark is pencil exactly when the firm marks alone wouldn't carry it.
- During a trial, firm marks can't be changed. A tap or a key on one gets a remark, and a stroke passes over it.
- Try, Keep and Take back are each one step for Undo. Clear also ends the trial, and a move that solves the cake also does Keep.
- In a trial, Hint points at a wrong firm mark before anything else. "Do it" then takes the trial back and rubs that mark out, in one step.
- A trial is saved with its cake, even if it's empty. Pencil marks make a cake Started, but Try and Keep neither start it nor move it in Cakes. An older save's marks are firm.
- Check leaves out carried and pencil marks, isn't a step for Undo, and needs a firm mark to check.
- "Count my slips" is one saved setting for all cakes and tabs. It's off in a new browser and for an older save, and S flips it. That changes no marks, isn't a step for Undo, and neither starts a cake nor moves it in Cakes.
- The count of slips is Check's count. It's on show exactly when the switch is on, Check is enabled and the tab is in view, along with any hint or remark. It follows each change at once, and a stroke when it's let go. It doesn't fade, and a screen reader is told when it changes.
- Help is any use of Hint or Check on that cake, or its count of slips being on show, even as "No slips". Only pressing Clear or "Cut it again" forgets it, and undoing that press brings it back.
- A hidden tab shows no count. If it comes into view with the switch on, its count appears, and is help from then on. A window that's in view counts, whether or not it has the focus.
- The lesson has neither Try nor Check, and always counts as helped. A cake that an older save started or served begins as helped.
- Cakes opens with Close, the open cake and the bake buttons in view.
- When a cake is served, the table, the line that says so, the party tabs, "Cut it again" and "Next cake" are in view together. On an upright phone, the list of guests may run on below.

## Double clicks

This must always hold: choosing a cake or closing a dialog never changes any cake's marks, trial or help, except that a count that comes on show when a cake is chosen is help.

- A click or tap that closes a dialog, or leaves the table by "Next cake" or "Cut it again", may be the first half of a *double*. The next press is its second half if it begins **within 0.75 seconds and 40 pixels**, and it then does nothing at all. So does a third.
- Two quick taps anywhere else both count, so they ice an edge.

## Several tabs

This must always hold: a tab that the player isn't playing in never undoes anything that they did in another.

- Only the player's own move, flip of the switch, Hint or Check writes the save. Opening a tab or a cake doesn't, and nor does showing a count.
- The cake that was opened last, in any tab, is kept under a key of its own.
- So is each cake's note that its count was on show, which joins the save when that cake next changes. A note names the cake's *round*, which lasts from its first mark until it's blank again, so a late one can't bring back help that Clear has forgotten.

## The rules that it keeps

These are **proved**, for every cake and all marks. An *answer* is three plans in which every piece is connected and has exactly one guest's share of the squares and of the cherries, and each number is the count of plans that cut its edge. rules/answer.stet says that without using the code of the judge or the solver.

- A cake has just the squares and numbers that it was made from, with an edge wherever two squares share a side. No square or edge is listed twice.
- The judge, which decides when a cake is solved, passes it exactly when the cuts on show are those of an answer.
- A plan shows a cut that the player didn't make exactly when the edge's number and the other plans leave no alternative. The same goes for icing.
- No marks can contradict a number. A mark is refused only if it would, or if a trial is on and the edge has a firm mark. So an edge that looks open takes either mark, and the player's own marks can be rubbed out, except for firm ones during a trial.
- Marks that all agree with an answer never get a red warning, whether hatching or a ring round a number.
- A cake that looks finished is never refused in silence. A plan that's cut into pieces no bigger than a share either passes or has a warning, and three fair plans either are an answer or have a number ringed.
- The solver never guesses: each mark that it makes is in every answer. So a cake that it finishes has only one answer.
- A hint's marks are never wrong. If any of the player's marks is wrong, it points at one that is. Otherwise, every mark that it gives is in the answer. Its words, and that "Do it" makes those marks, are only tested.
- In a trial, a hint asks for Take back exactly when a firm mark is wrong, and then points at a wrong firm mark.
- Rubbing out the mistake that a hint points at, after any Take back that it asks for, leaves its edge open. The exception is a number that the player has marked on all three plans.
- A hint that's partly followed asks for nothing new.
- Try records the marks that there are, and Take back leaves just those. Making or rubbing out marks never changes that record, and nor does a second Try, or a hint that doesn't ask for Take back.
- During a trial, every firm mark stays on show. A mark is in pencil exactly when the firm marks alone wouldn't show it.
- A move that solves the cake ends its trial. That it keeps the pencil marks, and that other marking leaves the trial on, are only tested.
- On a cake that the solver finishes at its level, a wrong mark always gets a hint, and Check's count is exactly the number of the player's own firm marks that are wrong. The count of slips is worked out in the same way. When it's on show, and for which marks, is only tested.
- Once a cake is marked as helped, no move, Undo or Redo forgets it. Clear and "Cut it again" do, except in the lesson, which always counts as helped. That Hint, Check and the count of slips mark it as helped is only tested.

These are **proved** for every save:

- The list of fresh cakes has each one that has marks or has been served, once, and no others. Each entry's address names its own cake.
- In that list, Started comes before Served, and within each, a cake whose marks changed later comes first. Saving a cake makes it the latest if its marks have changed, and otherwise leaves that order alone.
- Saving a cake never alters another's marks, trial or help, makes any cake unserved, or flips "Count my slips". That its own marks and trial come back the same is only tested.
- Saving a cake gives it "Served unaided" exactly when it's solved and isn't marked as helped, and never takes that away. When it gives plain Served is only tested.
- A cake that an older save started or served opens as helped.
- A note of a count is help if the cake has marks and the note names its round, and never if the cake is blank or the note names another round. If the save names no round, any note is help. A cake's round can change only while it's blank. That a count is noted, that the note is read, and that each round gets a new name are only tested.

The compiler **checks** that nothing in the page writes to the browser's storage except by way of a move, Undo, Redo, Clear, the switch, Hint or Check, or the two functions that keep the last cake opened and the notes of counts. That only the player sets off the former, and that the latter leave the save alone, is only tested.

Those are about one tab's change to the save that it last read. They don't stop another tab that's being played in, or an older version of the page, from writing over that change. See "Limits".

The proofs cover the rules, and not the page that uses them. None says that a tap or a key reaches the right rule with the right marks, what the page then draws, or that it never hangs or crashes.

This is **checked on every bake**: the solver finishes a fresh cake at the level on its label, and at no easier one. With the proof above, that gives each fresh cake exactly one answer. A level is the solver's count of the shapes that a step needs, and that count is only tested.

These are **only tested**:

- The solver finishes each house cake at its level, and at no easier one. A separate brute-force solver also finds just one answer to each of them, and to a sample of fresh ones.
- The baker finishes, and a sample of fresh cakes are as hard as was ordered.
- There's always a next hint, so hints lead to the end from a half-played cake. That's tried on every house cake, and on a fresh one from each tin at each level.
- A hint's words are true of the plan. A separate checker reads them through a game of each house cake.
- Each house cake's address, and a sample of fresh ones, give the cake that they always have, and old saved marks come back on the same edges.
- A trial comes back the same from a save, from Undo and in another tab. Pencil marks are drawn and spoken as such.
- Every Hint and Check marks the cake as helped, in every tab, and undoing a Clear brings help back. The page announces "served unaided", and Cakes shows it, at the right times.
- The count of slips is on show at the right times, follows the marks on show, and is in a live region. No real screen reader has been tried. The switch is the same after a reload and in other tabs, and flipping it leaves the marks, Undo and Cakes alone.
- A count is never on show for a cake that isn't marked as helped. Every test of the page checks that after each step. A cake that has shown no count can still be served unaided.
- The switch is in view when "How to play" opens, and the count is in view with the board, which doesn't move for it. That's tried through the Wedding Cake at 360x640 and 800x380, and with a long name and a long warning in ten other windows.
- Cakes opens with Close, the open cake and the bake buttons in view. Each party's table is in view with its line, the tabs and both buttons. Both are tried in twelve windows from 360x640 and 640x360 up, and at 844x390.
- The second half of a double does nothing, with a mouse or a finger, at random places in both dialogs and on the table's buttons. A later or farther press counts. Touch is emulated.
- Nothing that an idle tab writes changes the player's screen or the save, however late it lands, and a late note doesn't undo Clear. The scripts in test/ also make quick moves beside a real second tab, at full speed and slowed.
- A cake gets help from the switch exactly when its tab has been in view with the switch on, through any hiding, freezing and reloading.
- Cakes shows the list of fresh cakes, with the right labels, and an entry opens its cake with its marks. Just opening a cake doesn't move it, and an older save's cakes keep a steady order.
- Warnings have the right words and the right place, and icing or cuts that can't make a share get one before the plan is finished.
- The plan, its share, the tabs, the buttons and all of a hint or remark are in view together, and the board stays still. That's tried through whole games at 360x640 and 800x380, where a square is at least 36 pixels wide, and with the longest hint in ten other windows, with and without a trial.
- A number keeps clear of the cherries, and its rim shows each plan's mark where "How to play" says.
- A hint goes away when the player does something else.
- Keys mark the plan that the player is on, in a wide window or a narrow one. A resize leaves the focus and the cursor where they were.
- A tab that has missed another's save takes it in before making a change, or showing Cakes.
- Reading and writing a cake's drawing, the gestures, Undo, saving, and all that's drawn, including that the page serves a cake when the judge passes it.

## Choices

- The page infers nothing but what the numbers carry. Even a piece that's plainly complete isn't cut out until the player asks.
- Pencil cuts are dashed, and pencil icing has little crosses. A number's rim doesn't tell pencil from firm.
- Try, Keep, Take back and Check have the keys T, K, B and M. Try's button becomes Keep. A stroke that's under way when a trial starts or ends is called off.
- Redo never forgets help, even when the step is a Clear, since that isn't a press of Clear.
- Clear is disabled when there are no marks and no trial, even if the cake has had help. To forget that, make a mark and then press Clear.
- Check, Try, Keep and Clear put a hint away. Check's answer is a remark, so it goes after eight seconds or at the next change.
- The count of slips is beside the cake's name in a wide window, and at the foot of the plan in a narrow one, where it's still for all three plans. It's red when there's a slip.
- S also works in the lesson, and while a cake is being served or baked, so the switch can be set before the next cake. In a tab that has missed a flip, it sets the opposite of what that tab had.
- The switch alone isn't help. A cake that's solved all in pencil never shows a count, so it's served unaided.
- Only cuts decide whether a cake is solved. Icing is a note, and an edge that's left open counts as uncut.
- In a wide window, keys go to the plan that the keyboard or the mouse last went to. In a narrow one, they go to the plan on show.
- When a window narrows, it shows the plan that has the focus, even if a hint or the mouse is on another. A stroke that's under way when the layout changes is called off.
- In a short window, the guests go and the tabs shrink, and on a phone that's on its side, the words move beside the plan. A hint's pictures shrink to fit. The lesson's opening sentences always stay above its board.
- A square has up to two cherries, so that they matter even on a cake of twelve squares.
- A fresh cake's address holds the level that was ordered, and a seed. Links and saved marks rely on it, so a change to the baker or the solver mustn't change the cake that it gives. bakery/addresses.tests watches for that.
- A fresh cake very seldom comes out easier than was ordered, as `devious-9013` does. It's then labeled with the easier level. Baking another would change an old address, and an address keeping its cake matters more.
- "Your fresh cakes" lists each cake once, with the level that was ordered. Started ones come before Served ones, and within each, the one whose marks changed last comes first. Opening a cake doesn't move it. Cakes from a save that's older than the list follow the rest, by level and number. "0 of 12 served" counts house cakes alone.
- It uses Stet's look, dialog, tabs, shortcuts, icons and undo. It leaves out toasts, since remarks belong in the advice bar beside the hints, and tooltips, since on a wide screen the buttons already have labels. "Your fresh cakes" is a list of links in one fixed order, drawn like the house cakes, so it doesn't use data_table.

## Limits

- All marks, trials and servings, and the switch, are one value in the browser's local storage, which has no lock. If the player acts in two tabs at nearly the same instant, even on different cakes, the later save may win. The other move, flip, Hint or Check is then lost, and a lost move empties that tab's Undo. The risk lasts for as long as a tab takes to handle a press and the other to hear of it. That was under 50 ms with the processor slowed fourfold, but nothing bounds it on a busy computer.
- A version of the page from before trials drops what it doesn't know when it saves, after a rollback or in a tab that was left open. Pencil marks then become firm, "Served unaided" becomes Served, and only started and served cakes count as helped.
- A version from before "Count my slips" turns the switch off when it saves.
- A version from before rounds doesn't see a count's help until that cake has next changed in this one. It drops the rounds when it saves, so a started cake then counts as helped if it has ever shown a count.
- A browser that's killed may lose its last minute.
- A save that can't be read starts the game afresh.
- A held key repeats, so holding S may leave the switch either way.
- The letter keys need a Latin layout.
- A window that's smaller than 360x640 upright, 640x360 on its side or 960x520 with three plans may have to be scrolled, since the board stops shrinking.

## The code

| In site/src | What it has |
|-|-|
| rules/ | Cakes, marks, carrying, trials, the judge and the warnings, and what an answer is |
| solver/ | Deductions of the kind that a person makes, their proofs, and a brute force to check them |
| bakery/ | The house cakes, and the baker of fresh ones |
| play/ | Gestures, moves, hints, Check, help, saved progress and wording, as plain functions |
| state/ | The page's vars, what it stores, and the guard against doubles |
| views/ | The HTML and SVG, each view beside its styles |
