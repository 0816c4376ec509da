# Reviews

## 2027-01-09, after Undo (b7cea60)

**No bug was found.**

### For the owner to decide

1. **A link's question can vanish, and take the link with it.** Make a trial in clover 7, and open `?batch=chestnut&deal=7` in a second tab, which asks "Leave these frames?". Go back to finish the clover game first. At the first swap the question goes, with no notice, and the link is already out of the address. So the second tab shows the clover game, even after a reload, and the link has to be found again. Should the page keep the link, or say that it has let it go?
2. **A link doesn't replay the deal that has just ended.** Finish clover 7, and open `?batch=clover&deal=7`. The page shows the same ending. The link starts afresh only after some other deal has been taken, though README.md says that a deal "may be replayed from its link". Should it replay at once?
3. **Undo doesn't take back a trial or a hint.** In clover 7, swap A and B, make a trial and press Undo. The frames go back, but the count stays at "1 trial". Undo is also dimmed once full speed starts. The ticket says that it "puts the game back as it was" and "works whenever there's a move to take back". README.md gives good reasons for both, but they're the programmer's choice.

### What was tried

All of it was on the built page, in Chromium, with a real clock.

- **Random play.** 17 games and 680 steps across a desktop tab and a touch phone's tab, with swaps, drags, Undo, "Load again", "Load it", both hints, reloads in mid-spin and full speed. The load, the count, the log's words, the answers, the warning, the jars and the trial that a loss names all matched a separately written model.
- **Doing things twice or fast.** Double taps at nine screen sizes, and right over a dialog's accept button. Held keys, Caps Lock, and 200 quick swaps and Undos with a slow tab following. 51 swaps and 50 Undos with 300 trials in the log.
- **Saved work.** Back after leaving the page, a frozen tab, and storage that's full or blocked, which the page owns up to. A save that's cut short, and nine that were edited by hand.
- **Links and layout.** 13 odd or damaged links, and the site in a subfolder. The title is on one line down to 280 pixels wide.

### Noticed, but not bugs

- A tab that ran the page from before Undo didn't drop the moves, as README.md says it would. Once the new page had saved, the old one couldn't, and said so.
- Notes can predict a trial's very words and still not fit it, since the words are rounded. The log's verdict was right.
- A tap within about half a second of a fast flick can be ignored, even on Undo. Chromium does the same on a plain page.
