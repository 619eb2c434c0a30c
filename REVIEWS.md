# Reviews

## 2027-01-08, at 589ce3e

Three bugs, all in keeping work. I found none in the clues, the verdict, the suggestions or the chosen givens.

### What I tried

All of it was on the release build in Chromium, with its real workers and storage.

- 130 random pictures of up to 25 × 25, half with givens and a third symmetric, against a solver written for this review. The clues, shading and rounds agreed. So did 158 lists of suggestions, with Mirror on and off, with their names, numbers and counts. I previewed, took and undid one from each list that had any.
- "Choose givens" with each aim on 18 patterns and noises of 25 × 25. Each met its aim with none to spare, within two seconds. Also Cancel, starting again, and a change from another tab meanwhile.
- Backups with twins and odd names, and ones that were opened twice, cut short, doubled, nested or reformatted. Saved text cut short, full storage, two tabs, 500 pictures and a killed browser.
- Double clicks and taps on a picture's delete button where the question's "Delete" comes up under it, a held Enter, shortcuts in fields and dialogs, and a stroke let go off the grid.
- The narrowest and largest grids in a 1366 × 680 window, and printed on A4 and Letter with the longest headings.

### Bugs, worst first

**1. A tab that once couldn't save never saves again if room is made in another tab, and its new picture is lost.** This takes full storage, so it's rare.

- Input: have a small picture open, and two more of 25 × 25 with no Undo steps. Fill the rest of localStorage with a key of padding, and open a second tab, B. In tab A, press New and paint a cell. It says "Your changes couldn't be saved on this device." Dismiss that. In B, delete both large pictures. In A, paint three more cells, and reload.
- Right answer: the new picture is there with its 4 cells, since there was room for it. It is kept if the deleting is done in A. README.md says that all tabs show the same pictures, and that the later save wins.
- What it did: A saved none of the three strokes, and showed no new warning. After the reload, the picture was gone. Until then, A still listed the deleted pictures, and didn't show one that B had started. It saved nothing even with all 5 MB of padding removed.

**2. Pinching to zoom on Paint wipes out a try at the puzzle.**

- Input: on a touch screen of 390 × 800, open Time for tea. On Try it, fill row 6, columns 2 to 6. Go to Paint, pinch out with both fingers on the grid, and go back to Try it.
- Right answer: the five marks are still there, as they are after a look at Paint with no pinch. README.md says that a pinch paints nothing, and neither the picture nor its givens changed.
- What it did: Try it was empty, and its Undo was disabled, so the marks couldn't be brought back. Paint still had its 118 cells and no Undo step.

**3. Going back to a larger size doesn't bring back what was cropped, after a reload or a look at another picture.**

- Input: start from Spare key, which has 31 filled cells. Set Width to 5, reload, and set Width to 15. Opening another picture and coming back does the same as the reload.
- Right answer: all 31 cells. README.md says "Until the picture changes in some other way, going back to a larger size brings back what was cropped", and it hadn't changed.
- What it did: 5 cells, with blank columns on both sides. Two Undos bring the key back, so nothing is lost until 20 more steps have pushed it out.

### For the owner to decide

These look deliberate, or are limits that README.md names, but each could hurt.

- **Should a backup that's cut short give up the pictures that are whole?** With just its last two characters missing, a backup of three is refused as "That file isn't a Picture Logic backup", which could lead her to throw it away. Saved text that lacks its last character likewise gives a fresh start. That is as you asked for text that isn't JSON, but README.md promises "every picture whose cells can be read", and the page has no way to open the copy in "shelf.unread".
- **Should lost givens be warned of?** A backup with one row of a picture's givens a cell short opens as "3 added … 0 couldn't be read". That puzzle was ready, and now has no givens and 8 cells undecided.
- **Should the warning about full storage come back?** Once it's dismissed, further strokes that aren't saved don't raise it again, and a reload loses them without asking.
- **Should a run of resizes be one Undo step?** Taking Width from 25 to 3 with the arrow key makes 22 steps, and only 20 are saved. After a reload, Undo stops at 23 wide, and two columns are gone for good.

## 2027-01-08, at 557e88b

A second look at the same code, where the review above didn't go. Four more bugs, all in drawing on the grid or seeing it. None gives a wrong clue or verdict, or loses anything that had been saved. I didn't try the three above again.

### What I tried

All of it was on the release build in Chromium. Touch, dark mode and high contrast were emulated. These went right, apart from what's listed below.

- 1,200 random strokes, buckets, gives, moves, resizes, Undos, Redos and reloads, with Mirror on and off, against a model written for this review. A second tab and the saved text kept up.
- Watch it solve on 40 random pictures of 2 × 2 to 25 × 25, half with givens. All 230 steps agreed with a solver of my own. The cells on their sheets and in their 80 PNGs were right, as was "-draft" in the files' names. I solved 23 of them on Try it.
- Pictures saved by builds of three earlier versions (15879dd, 2c825f9 and d04e41a), with the old tab still open. Also a tab that was frozen, or came back by Back, after another had painted.
- Names with quotes, markup, emoji and control characters. Undo's keys in and out of the name, and with Caps Lock or a Russian keyboard. Odd ids, saved text that's damaged twice, blocked storage and a missing worker.
- Double taps on Pictures above Undo, "Remove givens", "Choose givens" and New. Pinching in, panning with two fingers, and a pinch with one finger off the grid.
- Printing in dark mode, and with a dialog or a menu open. Strokes with the page scrolled down, in windows from 320 pixels wide.

### Bugs, worst first

**1. On Try it, the grid jumps during the stroke that solves the puzzle, and the stroke then spoils the answer.** It takes a narrow window that's scrolled to the foot of the page, as it is after reading "How to solve it".

- Input: on a touch screen of 360 × 640, start from Spare key. On Try it, fill all of the key but row 3, columns 13 to 15. Scroll to the foot of the page. Drag slowly and level from the middle of row 3, column 13 to the middle of column 15.
- Right answer: those three cells are filled, and it says "Solved!". README.md says "The grid never moves or changes size during a stroke". That's what happens at 390 × 664 if the page isn't scrolled.
- What it did: as the finger reached column 15, the grid jumped down 37 pixels and then back. Rows 1 and 2 of column 15 were filled too, and it said "17 of 20 lines match". At 390 × 664 it jumped 14 pixels, and filled one wrong cell. With a mouse at 800 × 600, it also jumped 14.

**2. Nudging the mouse during a keyboard stroke paints a line across the picture.**

- Input: press New, and leave the mouse resting on row 12, column 12. With the focus on the grid, go to row 1, column 1 by the arrow keys. Hold Space and press Right. Move the mouse by one pixel, with no button down. Press Right again, and let go of Space.
- Right answer: row 1, columns 1 to 3, since that's where the keys went, and the mouse was never pressed.
- What it did: it filled 13 cells, which were row 1, columns 1 and 2, and a diagonal from there to row 12, column 13. Neither the keys nor the mouse had crossed that diagonal.

**3. With a dark high-contrast theme, half of the clues can hardly be seen, and Print's preview is empty.**

- Input: turn on forced colors with a dark scheme, as Windows' contrast themes do. (In Chromium's tools, emulate `forced-colors: active` and `prefers-color-scheme: dark`.) Open Time for tea, and look at Paint, Try it and Print.
- Right answer: every clue can be read, and the preview shows the clues and the answer, as in plain dark mode.
- What it did: on Paint and Try it, the clue of every second row and column was dark navy on black. On Print, both sheets were black on black, so they showed no number, and the answer showed no filled cell. I didn't print with this theme.

**4. A finger's stroke isn't saved if the screen changes before it ends, though the sheets show it.** This takes a touch screen and a keyboard at once, so it's rare.

- Input: open a blank picture of 10 × 10, and put the focus on the Paint tab. Drag a finger along row 2, columns 2 to 6. Before lifting it, press Right, which goes to Watch it solve. Lift the finger.
- Right answer: the five cells are saved, or else they're dropped everywhere. Pictures says "Pictures are saved as you paint".
- What it did: the answer sheet had the five cells, but the saved picture was still blank, with no Undo step and no warning.

One more isn't counted, since only editing the saved text by hand could cause it. With a `next_id` of 9223372036854775807, New says "Something went wrong", and no picture can be started even after a reload.

### For the owner to decide

- **Should a try outlast a look at another picture?** Mark some cells on Try it, open another picture and come back, and the marks are gone. So are they after a stray dab on Paint that's undone at once. README.md names only a reload and a change of givens as ending a try.
- **Should another tab be able to cut Undo down to 20 steps?** Paint 40 cells in tab A, one at a time. In tab B, paint one more, or else open a different picture, paint on that and go back. A can then undo only 20. That fits "a look at another picture" and "the later save wins", but README.md also says that changing a different picture "takes no steps away in any tab".
- **Should a backup that an editor has saved in another encoding still open?** One in UTF-16, or in Windows-1252 with a picture named "Café", is refused whole as "That file isn't a Picture Logic backup". UTF-8 with a byte-order mark opens.
- **Should a tab that's left open across an update tell her to reload?** It rightly can't save over the newer version's pictures. But it says only "Your changes couldn't be saved on this device", as it does for full storage.
