# Reviews

## 2027-01-08, at 589ce3e

Three bugs, all in keeping work. I found none in the clues, the verdict, the suggestions or the chosen givens.

### What I tried

All of it was on the release build in Chromium, with its real workers and storage.

- 130 random pictures of up to 25 × 25, half with givens and a third symmetric, against a solver written for this review. The clues, shading and rounds agreed. So did 158 lists of suggestions, with Mirror on and off, with their names, numbers and counts. I previewed, took and undid one from each list that had any.
- "Choose givens" with each aim on 18 patterns and noises of 25 × 25. Each met its aim with none to spare, within two seconds. Also Cancel, starting again, and a change from another tab meanwhile.
- Backups with twins and odd names, and ones that were opened twice, cut short, doubled, nested or reformatted. Saved text cut short, full storage, two tabs, 500 pictures and a killed browser.
- Double clicks and taps on a picture's delete button where the question's "Delete" comes up under it, a held Enter, shortcuts in fields and dialogs, and a stroke let go off the grid.
- The narrowest and largest grids in a 1366 × 680 window, and printed on A4 and Letter with the longest headings.

### Bugs, worst first

**1. A tab that once couldn't save never saves again if room is made in another tab, and its new picture is lost.** This takes full storage, so it's rare.

- Input: have a small picture open, and two more of 25 × 25 with no Undo steps. Fill the rest of localStorage with a key of padding, and open a second tab, B. In tab A, press New and paint a cell. It says "Your changes couldn't be saved on this device." Dismiss that. In B, delete both large pictures. In A, paint three more cells, and reload.
- Right answer: the new picture is there with its 4 cells, since there was room for it. It is kept if the deleting is done in A. README.md says that all tabs show the same pictures, and that the later save wins.
- What it did: A saved none of the three strokes, and showed no new warning. After the reload, the picture was gone. Until then, A still listed the deleted pictures, and didn't show one that B had started. It saved nothing even with all 5 MB of padding removed.

**2. Pinching to zoom on Paint wipes out a try at the puzzle.**

- Input: on a touch screen of 390 × 800, open Time for tea. On Try it, fill row 6, columns 2 to 6. Go to Paint, pinch out with both fingers on the grid, and go back to Try it.
- Right answer: the five marks are still there, as they are after a look at Paint with no pinch. README.md says that a pinch paints nothing, and neither the picture nor its givens changed.
- What it did: Try it was empty, and its Undo was disabled, so the marks couldn't be brought back. Paint still had its 118 cells and no Undo step.

**3. Going back to a larger size doesn't bring back what was cropped, after a reload or a look at another picture.**

- Input: start from Spare key, which has 31 filled cells. Set Width to 5, reload, and set Width to 15. Opening another picture and coming back does the same as the reload.
- Right answer: all 31 cells. README.md says "Until the picture changes in some other way, going back to a larger size brings back what was cropped", and it hadn't changed.
- What it did: 5 cells, with blank columns on both sides. Two Undos bring the key back, so nothing is lost until 20 more steps have pushed it out.

### For the owner to decide

These look deliberate, or are limits that README.md names, but each could hurt.

- **Should a backup that's cut short give up the pictures that are whole?** With just its last two characters missing, a backup of three is refused as "That file isn't a Picture Logic backup", which could lead her to throw it away. Saved text that lacks its last character likewise gives a fresh start. That is as you asked for text that isn't JSON, but README.md promises "every picture whose cells can be read", and the page has no way to open the copy in "shelf.unread".
- **Should lost givens be warned of?** A backup with one row of a picture's givens a cell short opens as "3 added … 0 couldn't be read". That puzzle was ready, and now has no givens and 8 cells undecided.
- **Should the warning about full storage come back?** Once it's dismissed, further strokes that aren't saved don't raise it again, and a reload loses them without asking.
- **Should a run of resizes be one Undo step?** Taking Width from 25 to 3 with the arrow key makes 22 steps, and only 20 are saved. After a reload, Undo stops at 23 wide, and two columns are gone for good.
