# Reviews

## 2027-01-09, at 8d51e52

One bug was found.

### What was tried

All of this was on the built page in Chromium, except for the last line.

- 1,400 random taps, strokes, keys, Clears and reloads, shared between two windows, on the Tea Tray and Black Forest. After each, the count of slips in both was compared with one worked out from the save. It was always right, and its cake was always marked as helped.
- The ticket's cases 1 and 3, a frozen tab, Back from another page, a stroke let go off the board, odd addresses, and double clicks on "Cut it again" and "Next cake".
- Five cakes in 26 windows from 320x568 to 1920x1080, with and without touch. The count never moved the board or a button, or pushed anything out of view. With the switch off, they're where the previous version had them.
- Quick moves with a second tab open, and the limits that README.md names.
- The rules alone, on the house cakes and 6,624 fresh ones, half played at random, with trials. Every bake ended, the count was exact, a save gave back the same marks, and hints led to the end.

### Bug: with "Count my slips" on, a tab that nobody touches can wipe out a move

**Input.** In a new browser, open the Wedding Cake in two tabs, and leave one in the background. In the other, press S. Then tap the edge right of row 2, column 3 twice, on the plan for three, to ice it.

**The right answer.** The edge is iced, and Undo has two steps. Only one tab is being played. README.md allows a lost move only if two tabs save "within a few milliseconds", and says that flipping the switch changes no marks.

**What it did.** The icing went back to a cut by itself, in the save too, and Undo was disabled. Nothing was said. In one run the taps were at 0 and 56 ms, and the background tab saved the old marks at 78 ms.

It depends on timing, so repeat it, in a new browser each time. "Slowed" is Chromium's 4x CPU throttling in both tabs, as on a slow computer, where an ordinary double tap is quick enough.

| The background tab has | In the front tab | Time between the two | Went wrong |
|-|-|-|-|
| the same cake | the two taps above | 40 or 55 ms | 2 of 6 |
| | | 150 ms, slowed | 2 of 3 |
| the Wedding Cake, with one firm mark and no help | on the Tea Tray, S and then C on an edge. The cut is lost, and Undo is disabled | 30 ms | 3 of 5 |
| | | 100 to 200 ms, slowed | 7 of 15 |
| the same | on the Tea Tray, S twice. The switch ends up on | 30 ms | 5 of 5 |
| | | 100 to 200 ms, slowed | 10 of 15 |

It wasn't seen with 250 ms or more between the two. With the switch off, no quick tap was lost in 27 runs.

### For the owner to decide

README.md names or allows each of these, and each was seen.

1. **One S costs "Served unaided" on cakes that the player isn't looking at.** With a marked Wedding Cake in a hidden tab, S on and off in the lesson left it helped, though nobody saw its count. Only clearing its marks forgets that. This is README.md's open question.
2. **Help can't be forgotten on a blank cake.** After a stray H, Clear is disabled, and the page doesn't say to make a mark first.
3. **Just opening a tab counts as a save,** with the switch off too. Opening one in the background, while marking an edge every 400 ms in another, lost a mark in 5 of 72 runs. The previous version does it too.
4. **An old version of the page loses saved work as soon as it opens another cake.** The previous one turned the switch off. One from before trials also made a pencil cut firm, and took "Served unaided" away.
5. **A killed browser loses its last moves.** A cut that was made two seconds before was gone.
6. **A phone's own bars can leave less than 360x640.** At 360x560 and 375x553, the first hint of `devious-38` ends 64 and 71 pixels below the window. The count stayed in view on the Wedding Cake.

One more, which README.md doesn't name: holding S down flips the switch at every key repeat, so it may end up either way.
