# Reviews

## 2027-01-09, at 8d51e52

One bug was found.

### What was tried

All of this was on the built page in Chromium, except for the last line.

- 1,400 random taps, strokes, keys, Clears and reloads, shared between two windows, on the Tea Tray and Black Forest. After each, the count of slips in both was compared with one worked out from the save. It was always right, and its cake was always marked as helped.
- The ticket's cases 1 and 3, a frozen tab, Back from another page, a stroke let go off the board, odd addresses, and double clicks on "Cut it again" and "Next cake".
- Five cakes in 26 windows from 320x568 to 1920x1080, with and without touch. The count never moved the board or a button, or pushed anything out of view. With the switch off, they're where the previous version had them.
- Quick moves with a second tab open, and the limits that README.md names.
- The rules alone, on the house cakes and 6,624 fresh ones, half played at random, with trials. Every bake ended, the count was exact, a save gave back the same marks, and hints led to the end.

### Bug: with "Count my slips" on, a tab that nobody touches can wipe out a move

**Input.** In a new browser, open the Wedding Cake in two tabs, and leave one in the background. In the other, press S. Then tap the edge right of row 2, column 3 twice, on the plan for three, to ice it.

**The right answer.** The edge is iced, and Undo has two steps. Only one tab is being played. README.md allows a lost move only if two tabs save "within a few milliseconds", and says that flipping the switch changes no marks.

**What it did.** The icing went back to a cut by itself, in the save too, and Undo was disabled. Nothing was said. In one run the taps were at 0 and 56 ms, and the background tab saved the old marks at 78 ms.

It depends on timing, so repeat it, in a new browser each time. "Slowed" is Chromium's 4x CPU throttling in both tabs, as on a slow computer, where an ordinary double tap is quick enough.

| The background tab has | In the front tab | Time between the two | Went wrong |
|-|-|-|-|
| the same cake | the two taps above | 40 or 55 ms | 2 of 6 |
| | | 150 ms, slowed | 2 of 3 |
| the Wedding Cake, with one firm mark and no help | on the Tea Tray, S and then C on an edge. The cut is lost, and Undo is disabled | 30 ms | 3 of 5 |
| | | 100 to 200 ms, slowed | 7 of 15 |
| the same | on the Tea Tray, S twice. The switch ends up on | 30 ms | 5 of 5 |
| | | 100 to 200 ms, slowed | 10 of 15 |

It wasn't seen with 250 ms or more between the two. With the switch off, no quick tap was lost in 27 runs.

### For the owner to decide

README.md names or allows each of these, and each was seen.

1. **One S costs "Served unaided" on cakes that the player isn't looking at.** With a marked Wedding Cake in a hidden tab, S on and off in the lesson left it helped, though nobody saw its count. Only clearing its marks forgets that. This is README.md's open question.
2. **Help can't be forgotten on a blank cake.** After a stray H, Clear is disabled, and the page doesn't say to make a mark first.
3. **Just opening a tab counts as a save,** with the switch off too. Opening one in the background, while marking an edge every 400 ms in another, lost a mark in 5 of 72 runs. The previous version does it too.
4. **An old version of the page loses saved work as soon as it opens another cake.** The previous one turned the switch off. One from before trials also made a pencil cut firm, and took "Served unaided" away.
5. **A killed browser loses its last moves.** A cut that was made two seconds before was gone.
6. **A phone's own bars can leave less than 360x640.** At 360x560 and 375x553, the first hint of `devious-38` ends 64 and 71 pixels below the window. The count stayed in view on the Wedding Cake.

One more, which README.md doesn't name: holding S down flips the switch at every key repeat, so it may end up either way.

## 2027-01-09, a second look, at a6ec300

One more bug was found. The code hasn't changed, so the one above is still open.

### What was tried

This review kept to one tab. All of it was on the released page in Chromium, except for the last line.

- 4,400 random taps, strokes, hints, Checks, trials, Undos, Clears, reloads and resizes, most by touch, on six cakes. After each, the saved marks, trial and help, and the cuts that were drawn, were compared with a separate model. They differed only when a button was tapped straight after a flick, which a plain page loses too, or Take back was tapped within a double tap of Try.
- Double clicks in Cakes, keys behind a dialog or during a stroke, two and three fingers, a long press, and both mouse buttons.
- Storage that's blocked or full, six damaged saves, and a save of 3,000 fresh cakes, with which Cakes opens in under a second.
- The site in a subfolder, offline and without its worker, dark mode, forced colors, and the serving in nine windows.
- 120 bakes in the page, each in under a second. The 36 that were compared with the native baker's were the same cakes.
- The rules alone, in 6,240 games on the house cakes and 1,200 fresh ones. Each began with right marks, most with only cuts, only icing or only one plan, and some hints were only partly followed. There was always a right hint, and none had over 12 pictures.

### Bug: a double click on a cake in Cakes changes that cake's marks

**Input.** In a new browser, with a page of 1920x1000, press Cakes, and double-click the middle of Tea Tray, at (886, 417).

**The right answer.** The Tea Tray opens blank. The player only chose it, and hadn't yet seen its board. A double click on an entry that has Clear or Hint behind it does just open the cake.

**What it did.** It opened with a firm cut on the plan for four, right of row 4, column 2, and saved that. The cut is wrong: Check says "1 of your marks is wrong." That happened with 80, 150 and 300 ms between the clicks. A double tap at 390x844 makes a cut too.

It also changes saved work, where it's harder to notice:

- At 1366x650, solve the Tea Tray by hints, press "Next cake", and double-click Tea Tray in Cakes, at (609, 242). The right cut for four, right of row 2, column 2, becomes icing. The cake is no longer solved, and the party doesn't come. Cakes keeps its Served.
- With half of a cake's answer saved, a double click on the middle of its entry changed the marks in 16 of 66 tries, over eleven cakes and six windows. It added cuts, turned right cuts into icing, or rubbed out icing.

No remark says that a mark has changed. It's a step for Undo, but only until a reload or a visit to another cake.

### For the owner to decide

1. **On a phone that's on its side, the serving has no button in view.** At 640x360, 800x380 and 844x390, the table fills the window, and "Next cake" starts 481 pixels down. At 640x360, the line that says the cake is served is out of sight too. README.md warns of scrolling only in smaller windows.
2. **A save that can't be read starts the game afresh, without a word.** One bad entry is enough to take away every cake's marks and Served. The old text is kept under `cake-progress.unread`, but the page doesn't offer it. This was seen only with saves that were damaged by hand.
3. **The letter keys do nothing on a Russian layout.** That was tried with the key for C.
