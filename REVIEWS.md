# Reviews

## 2027-01-09, a second look (ea9902e)

**One bug was found.** It's in the picture, and loses no data.

### Bug: the extractor vanishes when the browser's graphics restart

- **Input.** Open `?batch=chestnut&deal=7` and make a trial. Then have the browser's GPU process restart, as it does when a driver resets or a phone reclaims its memory. To force that, start Chromium with `--enable-gpu --use-gl=angle --use-angle=swiftshader --enable-unsafe-swiftshader --ignore-gpu-blocklist`, and send the DevTools command `Browser.crashGpuProcess`. The canvas gets `contextlost` and then `contextrestored`.
- **The right answer.** The same picture comes back, since the game hasn't changed and the browser has restored the canvas. Nothing else shows the player where to pick or drop a frame.
- **What it did.** The drum, the frames, the chart and the floor all went, leaving plain brown and the Undo button, with no notice. It was still blank 30 seconds later. Picking an unseen frame brought back the drum but not the floor. From then on, each picture was painted over the last, so a spin left a smear of rims, feet and pails, and a black shadow. The floor was still missing after a new deal. Resizing the window or reloading mended it.

I saw it at all three tries, at 1280 by 800 and at 390 by 844, with the tab in front and in the background. Each restart was forced, so I can't say how often a real device has one.

### For the owner to decide

The last review's three questions are still open. This one is new:

1. **A browser that's killed can lose a win, with no notice.** Win clover 7 for three jars, kill the whole browser 25 seconds later, and open the page again. The deal is back at "0 trials", and clover's best is 0 jars. After 90 seconds, both survived. The browser is slow to write its storage to disk, and `stet doc PAGES.saving` warns of that. README.md says that jars "are saved when it starts", and doesn't give this limit. Should jars outlast a crash, or is it enough to say so?

### What was tried

All of it was on the output of `stet release`, in Chromium, with a real clock.

- **The canvas's own words.** A win and a loss in each batch, three of them with reduced motion. The painted weights, notes and honey totals were right, and no weight was painted before full speed.
- **Upgrades.** Saves made by the releases from before hints (6e4408e) and before Undo (8d39f8e) kept their loads, trials, notes and any hints, and opened with no moves.
- **Opening at once.** Three tabs together, with no save or with three different links, ended on one deal in all eight tries.
- **Hands.** 66 double presses on "Load again", by mouse and by fingers of three widths, never bought a hint or loaded the wrong trial. The notebook stays under the finger as it's filled in. Escape, S, the help, the wheel and a resize were each tried in mid-drag. The frames can be swapped with Tab, Enter and Space.
- **Other settings.** Dark mode, forced colors, three phones on their sides, and plain HTTP.
- **Left open.** Three idle minutes, and then 600 moves and Undos, added no elements, listeners or audio nodes, and about 1 MB of heap.

### Noticed, but not counted as bugs

- In an upright window, turning the wheel in mid-drag leaves the frame about 90 pixels above the pointer. At 700 by 900, A was dropped with the pointer on C, and swapped with B. The picture did show B as the target, and Undo took it back.
- The letter keys do nothing on a Russian layout.
- As the last review saw with `stet build`, a tab that runs an older release can't save once the new page has, and says so. README.md still says that it drops the hints or moves.

## 2027-01-09, after Undo (b7cea60)

**No bug was found.**

### For the owner to decide

1. **A link's question can vanish, and take the link with it.** Make a trial in clover 7, and open `?batch=chestnut&deal=7` in a second tab, which asks "Leave these frames?". Go back to finish the clover game first. At the first swap the question goes, with no notice, and the link is already out of the address. So the second tab shows the clover game, even after a reload, and the link has to be found again. Should the page keep the link, or say that it has let it go?
2. **A link doesn't replay the deal that has just ended.** Finish clover 7, and open `?batch=clover&deal=7`. The page shows the same ending. The link starts afresh only after some other deal has been taken, though README.md says that a deal "may be replayed from its link". Should it replay at once?
3. **Undo doesn't take back a trial or a hint.** In clover 7, swap A and B, make a trial and press Undo. The frames go back, but the count stays at "1 trial". Undo is also dimmed once full speed starts. The ticket says that it "puts the game back as it was" and "works whenever there's a move to take back". README.md gives good reasons for both, but they're the programmer's choice.

### What was tried

All of it was on the built page, in Chromium, with a real clock.

- **Random play.** 17 games and 680 steps across a desktop tab and a touch phone's tab, with swaps, drags, Undo, "Load again", "Load it", both hints, reloads in mid-spin and full speed. The load, the count, the log's words, the answers, the warning, the jars and the trial that a loss names all matched a separately written model.
- **Doing things twice or fast.** Double taps at nine screen sizes, and right over a dialog's accept button. Held keys, Caps Lock, and 200 quick swaps and Undos with a slow tab following. 51 swaps and 50 Undos with 300 trials in the log.
- **Saved work.** Back after leaving the page, a frozen tab, and storage that's full or blocked, which the page owns up to. A save that's cut short, and nine that were edited by hand.
- **Links and layout.** 13 odd or damaged links, and the site in a subfolder. The title is on one line down to 280 pixels wide.

### Noticed, but not bugs

- A tab that ran the page from before Undo didn't drop the moves, as README.md says it would. Once the new page had saved, the old one couldn't, and said so.
- Notes can predict a trial's very words and still not fit it, since the words are rounded. The log's verdict was right.
- A tap within about half a second of a fast flick can be ignored, even on Undo. Chromium does the same on a plain page.
