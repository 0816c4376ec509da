# The Wobbling Honey Extractor

A puzzle in a web page. An extractor spins eight covered frames that look alike but hold different amounts of honey. Each trial spin draws a loop that shows which way the drum pulls, and how hard. Work out the weights, put each frame opposite its equal, and run it at full speed. A balanced drum turns to gold, and any other walks off across the floor.

- **Swap** two frames by dragging one onto the other, by picking each in turn, or by typing their letters. S makes a trial spin, and ? opens the help.
- **Undo,** or U, takes back a slip of the hand.
- **One swap between two trials** tells you how those two frames compare.
- **The notebook** draws your guesses as a dashed loop, and the log says which trials they fit.
- **Two kinds of hint** help a player who's stuck. One reads a loop as four tugs of war, and the other asks the beekeeper what to do next.
- **Five batches** run from two heavy frames to four secret pairs. Fewer trials earn more jars.
- **The link button** copies an address that gives a friend the same deal.

It's written in Stet, whose pages are experimental. It has been tried only in Chromium, and needs Node 22.15 or later to build. The scripts that crash Chromium need Python 3.

    stet run --watch       # serves it at http://127.0.0.1:8080
    stet prove             # proves the claims
    stet test --scripts    # runs the tests, many of them in Chromium
    stet release           # writes the site to site/dist

## Hints

Both kinds are offered only while the drum is still, and each shows its price beside its button.

**Read this loop** is on each trial that wobbled. It adds a sentence to that entry for each opposite pair, clockwise from the top. While that load is in the drum, the chart draws each unequal pair as an arrow in the heavier frame's color. The arrows run tip to tail from the center to the loop's tip, and stay inside the chart.

**Ask the beekeeper** works in an unfinished game that has a trial, unless this very load's trial had no wobble. The beekeeper knows only the trials and the batch's weights, or wildflower's riddle. Two frames *surely match* if they're equal under all the weights that those allow. The answer is the first that applies:

1. "ABCDEHGF will balance.", if every opposite pair in the drum surely matches.
2. "Put B opposite H.", if some load is made of four sure matches. The first is the earliest letter that doesn't face a sure match, and the second is the earliest other such letter that surely matches it.
3. "Try ABCDFGHE next.", with a button that loads it. Whatever that trial shows, 1 or 2 then applies.

The answer shows by the drum until the load or the trials change, and every answer stays listed. Asking never moves a frame or changes a note.

**The price.** Each reading and each answer counts as one trial toward jars, but an answer that's already listed is free. Asking also gives up the third jar. Hints are saved with the game, and go with a new deal.

**Afterwards,** every loop is shown read, for free. A loss names the first trial after which some load was made of sure matches, or says that there was none.

Three things must always hold:

- A hint is never wrong, and never peeks at the deal. A save that was edited by hand need only not crash.
- Doing what the beekeeper says always wins, with at most one more trial.
- Nothing takes back a hint's price, or charges it twice.

## Undo

A *move* is a swap, a "Load again" or a "Load it" that changes the load. **Undo** puts the frames back as they were just before the last move, and each further press goes back another, as far as the last 50. It's free, asks no question and isn't itself a move, so there's no redo.

The frames glide back, and one that's been picked is put down. The notes stay. The answer by the drum leaves, as it does at any change of load, and none comes back. Moves are saved with the game, are shared by every tab, and go with a new deal. An old save opens with none.

Two things must always hold:

- A move and then Undo leave every frame in the slot where it was.
- Undo only ever gives a load that the drum has had in this game.

Undo takes back only moves, as the owner wants:

- **No trial or hint's price is taken back.** One that came after the move stays in the log and in the count. Otherwise a swap, a trial and Undo would be a free trial.
- **Frames can't be moved during a spin.** Undo is dimmed until the drum stops, and then works as before.
- **A game has one full-speed run.** Undo is dimmed from then on, so it can't reopen a deal that has ended.

## Links

A link names one deal. It resumes that deal if it's the unfinished game, and otherwise starts it afresh, even if it has just ended. Jars stay, and a plain reload still shows an ending.

If another unfinished game has trials, the page first asks "Leave these frames?". The question stays whatever other tabs do, even if that game ends, and goes unanswered only if one of them opens that very deal. The link stays in the address until then, so a reload is like opening it again, and opens it unasked if there are no longer trials to lose. After either answer, a reload doesn't bring it back. Escape counts as "Keep playing". Any other question is dropped when another tab changes the game.

One thing must always hold:

- A link's question waits for its answer, and no link wipes an unfinished game's trials unless the player confirms.

## Crashes

**If the browser's graphics restart,** the whole picture comes back by itself once the browser has restored them, even during a spin or in a tab that was hidden.

**If the browser is killed,** the best scores are kept, though they may appear a moment after the page opens. **The game itself may go back to an earlier moment,** by a minute or so in Chromium, along with its trials, hints, notes and ending.

Jars are saved as their run starts, and a new best is shown once it's on the disk. If the browser won't store it, it's shown anyway, the page says that it couldn't be saved, and the browser may ask before the tab is closed. Scores that an older page saved are kept, and are safe from a crash a moment after this page has opened.

Two things must always hold:

- The picture shows the game as it is, whatever was painted before.
- A best score that has been shown is never lost or lowered, even if the browser is killed.

## The rules that it keeps

### Proved

A *deal* gives each frame its hidden weight, and a *load* is the order of the frames in the drum. The names in parentheses are the files that have the proofs.

These rules hold for every deal, whatever the player does in one tab. They share these limits:

- **The proofs are about the game's rules, and not the page around them.** It's only tested that each button and key does its job, and that the results are put into the right words and pictures.
- **Saving, reloading and other tabs are only tested.** So is that the page never goes back to an older game or score. If the browser can't save, the page says so, and a reload loses what wasn't saved.
- **A save that was edited by hand** can have any weights that balance, and any loads for Undo to go back to. Its hints may be wrong.
- **Where the page has to ask first,** it's proved that the player said yes to a dialog, but not what that dialog asked. Those proofs rest on Stet's experimental model of a page.
- The proofs don't rule out an error that stops a step partway.

**The frames and the pull**

- Each frame is in exactly one slot. A swap trades two frames and leaves the other six (`drum`, `game`).
- Each frame weighs a whole number of kilograms, and no swap, spin or note changes that. So a trial removes no honey, and every trial in the log stays true (`game`, `session`).
- A trial's pull is the sum of all eight frames' pulls. It's worked out exactly, with no rounding, and is zero just when every frame is opposite one of the same weight (`pull`).
- **The frames look alike.** Until full speed, the advice and what's to be drawn on the canvas give away no more than the trials have shown, even in the middle of a spin (`look_alike`). For the notebook, the log and the labels for screen readers, that's only tested.

**The deal**

- Every deal has an arrangement that balances. A new game doesn't start in one, and has no trials (`deal`, `game`).
- A deal has the weights that its batch lists, and wildflower's lightest is 1 kg. Lavender, chestnut and wildflower never start one swap from balance (`deal`). That the riddles' words match those lists was checked by eye.
- A link resumes its own deal if that's unfinished, and otherwise opens a fresh game of it, unless an unfinished game has trials. So it never opens on an ending (`sitting`). It's only tested that the page asks about those trials, that a yes opens the link's deal, and that a link always gives the same weights.
- The page takes a link out of the address only after a dialog has been answered, the link's deal has been found open, or the link has been called damaged (`app`). That its question stays in view meanwhile is only tested.
- A link is either read as the very deal that it names, or counts as damaged and leaves the saved game as it was (`sitting`). Finding the batch and number in the address, and showing the notice, are only tested.

**Playing**

- Frames can't be moved in a tab while its drum spins. A trial counts from when it starts, a repeat isn't counted, and nothing but a new deal takes one back (`session`).
- A game has one full-speed run, and only after a trial. It wins if the drum is balanced, and loses if it isn't (`session`, `game`).
- Four pairs that wobbled together in a trial go to full speed only after the player has confirmed a dialog, whatever their slots and whichever way round (`app`).
- The check behind that dialog picks out just those loads, so never one that would win (`game`). It gives away nothing that the log doesn't show (`look_alike`). It's only tested that the dialog names the right trial, and appears for no other load.
- An unfinished game's trials give way to a new deal or a link only after the player has confirmed a dialog (`app`, `sitting`).
- Once an unfinished game has a trial, even one that's spinning, its notes are wiped only after the player has confirmed a dialog (`app`). Nothing but penciling, rubbing out and a new deal changes them (`session`).
- A win earns three jars within par, two within three more trials, and one after that. Hints count as trials, and asking the beekeeper gives up the third jar (`game`).
- Only a win, or a saved score that's read back, changes a batch's best score, and neither lowers one. No two different scores are saved under the same key (`shelf`). That they reach the disk and come back is only tested.

**Reasoning**

- Whenever two trials are a single swap apart, the two frames that moved are compared, and the difference is the real one (`reading`).
- Notes fit a trial just when each opposite pair differs on paper by as much as it did in the drum (`notes`).
- Three jars can be won from any deal with no luck. Try ABCDEFGH and ABCDFGHE, find notes that the log says fit both, and run any load that those notes say will balance. There are always such notes, though they may be hard to find (`par`).

**Hints**

- A reading compares the four opposite pairs, clockwise from the top, and each difference is the real one (`reading`).
- The beekeeper is never wrong. A load that "will balance" does, and two frames to put opposite do weigh the same (`beekeeper`, `deal`, `game`).
- The beekeeper finds every sure match, and answers by the three rules under "Hints" above, down to which two frames it names. So it says "Try" only when no load is made of sure matches (`matches`, `beekeeper`, `pairing`).
- After the trial that it suggests, whatever that shows, the beekeeper doesn't say "Try". Each "Put" that's followed leaves more frames facing a sure match, whichever of the two is moved (`beekeeper`). That these steps add up to a win is only tested.
- The beekeeper never peeks: the answer follows from the batch, the trials and the load alone (`game`). Which hints are on offer gives nothing away either (`look_alike`).
- A hint is given only while the drum is still, and moves no frame and changes no note. It's charged once, so an answer that's already listed is free. Nothing else is charged as a hint, and nothing but a new deal takes one back (`game`, `session`).

**Undo**

- A move and then Undo leave every frame in the slot where it was. So do a move, a trial and Undo, and that trial stays in the log (`undo`).
- Undo only gives a load that the drum has had in this game (`session`).
- Apart from Undo and a new deal, each change of load is one move, and nothing else is. The last 50 are kept, and Undo takes them back from the latest (`game`, `session`).
- Undo works just when there's a move to take back, the drum is still and the deal hasn't ended. It takes back one move, leaves no answer by the drum, and changes no trial, hint or note (`session`).

The compiler also checks that no button or key goes around these rules to make a deal, spin the drum or ask the beekeeper (`app`).

### Checked as the page runs

A saved game is dropped if its frames, its trials or its ending don't agree with its weights, or if those can't balance. So is one with a reading of no trial that wobbled, or with an answer by the drum that isn't listed. It isn't checked against its deal's number, so it may have been edited by hand.

### Only tested

- **A link keeps giving the same deal,** and dealing comes to an end. test/every_deal.stet makes all five million deals and compares them with fixed fingerprints. A deal of each batch is checked in the browser too.
- **Doing what the beekeeper says wins.** test/follow_the_beekeeper.stet does so from a trial of ABCDEFGH, with all 21,183 sets of weights that the batches allow. On other trials, the answers are compared with a plain model, and so is the trial that a loss names.
- The arrows are tested for every possible pull. That they stay inside the chart, and that no number or label on it hides another, are tested on generated games.
- Turning an exact pull into the loop and into words. The words are tested for every possible pull, and no wobble is so small that it reads as zero.
- The words are rounded, so different pulls can read the same. Even so, the words of those two trials single out the weights in the first four batches. Wildflower can need a third trial, of ABCDGHEF, which is within its par. That's tested for all the weights that each riddle allows.
- Five sample pairs of deals whose trials agree show the same text and labels, and the same colors at 48 points of the canvas, until full speed. Two of the pairs also take a hint of each kind.
- Moves, Undo and hints in two tabs add up to one game, which both show. Links, reloads and answers in three tabs are compared with a plain model.
- **The picture comes back.** test/graphics_restart.py and test/same_picture.py restart a real Chromium's graphics. After that, and after moves, spins and a zoom, the picture has to match one that had no such past, pixel for pixel.
- **Jars outlast a crash.** test/killed_browser.py kills a real Chromium after each of two wins. Drawn wins in two tabs and an older page are tested with simulated crashes. A power cut hasn't been tried.
- All else that the page shows and does: the canvas, dragging as the page scrolls or keeps still, putting a picked frame down, the keys, links, saving and the advice. The tests read the canvas by its pixels, so the words and numbers painted on it have only been checked by eye.

The sounds are played during the tests, but nobody has listened to them. The notice of a damaged link and the beekeeper's answer are tested to arrive in live regions, but nobody has heard a screen reader say them.

## Choices that the brief left open

- Trials are unlimited. Spinning a load that's already in the log isn't counted again, but the same pairs in other slots are a new trial.
- Full speed needs one trial first, and ends the deal either way. The page asks first if the drum has the same four opposite pairs as a trial that wobbled. The question is "This load wobbled in trial N" if this very load is in the log, and otherwise "These pairs wobbled in trial N", naming the earliest. Any other load runs unasked.
- While pairs that wobbled are in other slots, the advice says only "These pairs wobbled in trial N.", whatever the notes predict.
- In an unfinished game that has a trial, even one that's still spinning, "Rub out" asks first. The question is dropped if another tab changes the game or the notes. Before any trial, and from the moment that a full-speed run starts, it rubs out at once.
- Notes made before any trial are only guesses, and go unasked with a new deal.
- A win within par earns three jars, within three more trials two, and after that one. Hints count as trials, and a player who has asked the beekeeper earns two at most.
- A spin's outcome and any jars are saved when it starts, so neither a reload nor a link can lose the jars, and a reload can't take the spin back.
- An address that has a `batch` or a `deal` but names no deal is a damaged link. The page doesn't guess, and opens as it would with no link. Half a second later, so that a screen reader will announce it, it says "That link is damaged, so this may not be the deal you were sent." That stays until it's dismissed, and a reload doesn't bring it back. Other parts of an address are ignored.
- A deal that's been seen may be replayed from its link, for jars. A deal has ended from the moment that its full-speed run starts.
- The load to try is the tried one that comes first alphabetically, with its last four frames each moved back a slot among themselves. So the order of the trials doesn't matter.
- An answer that has left the drum's side doesn't come back when the load does, but asking again is free. The list has every answer, including the one by the drum.
- Once the deal has ended, a trial with no wobble is read too, as four pairs that weigh the same.
- The chart zooms out to hold the arrows of every loop that's been read, so that it stays still as frames are swapped.
- On the chart, a number moves aside for any other, and the scale goes on the side where it hides the least. Both are 12 pixels tall or more on a picture that's at least 300 across, until the extractor walks off.
- Undo is on the floor at the drum's top left, away from both spin buttons, and stays in view with the drum as a phone scrolls. While it's dimmed, U doesn't even put a picked frame down.
- A dragged frame is held by the spot where it was pressed, however the page scrolls, and lands in the slot that's nearest to its middle.
- A count that doesn't fit beside the batch's title goes under it.
- A to H, S and U work with Shift or without, and don't repeat while they're held. Keys that are held with Ctrl, Alt or Meta are left to the browser. The letter keys need a keyboard layout with Latin letters.
- The browser keeps the best scores and one game, which every open tab follows. If two tabs move within a few milliseconds, one move may be lost. A tab that still runs an older page may be unable to save, and then says so. The game's weights are kept there too, so nothing stops a determined player from looking.
- A save that was edited by hand isn't refused for that, so it can have other weights than its batch and link give. It has only to pass the checks above.

## The code

The page is all in site/src.

| Part | Files |
|-|-|
| The rules, with no vars or views | `drum`, `pull`, `batch`, `deal`, `game`, `reading`, `matches`, `beekeeper`, `notes`, `shelf`, `sitting`, `session` |
| Proofs that the page doesn't run | `look_alike`, `pairing`, `par`, `undo` |
| What to show, as plain functions | `advice`, `scene`, `motion`, `glide`, `wobble`, `tugs`, `lettering`, `layout`, `colors`, `vector` |
| The state and the input | `play`, `shelving`, `hand`, `keys`, `sound` |
| The views | `app`, `stage`, `slots`, `controls`, `asking`, `notebook`, `trial_log`, `dial`, `batch_picker`, `jars`, `help` |
| The canvas | `paint/` |

The page uses Stet's look, icons, dialogs, toasts, tooltips and shortcuts. It leaves three parts that might seem to fit. extra/sortable moves a row along a list and shifts the others, but here two frames trade places around a circle on a canvas. extra/data_table is for records to sort and filter, but the notebook is a grid of toggles, and the log is a list of pictures in a fixed order. extra/undo keeps whole earlier copies of a value, with redo, in a history that's cleared when another tab makes a change. Here only the load goes back, and the moves are saved in the game, where tabs share them and claims speak of them.
