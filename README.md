# The Wobbling Honey Extractor

This is a puzzle in a web page. An extractor spins eight covered frames, A to H, that look alike but hold different amounts of honey. Each trial spin draws a loop that shows which way the drum pulls, and how hard. You work out the weights, put each frame opposite its equal, and run the drum at full speed. A balanced drum turns to gold, and any other walks off across the floor.

## Running it

It's written in Stet, whose pages are experimental, and has been tried only in Chromium. Building it needs Node 22.15 or later, and the scripts that crash Chromium need Python 3.

    stet run --watch       # serves it at http://127.0.0.1:8080
    stet prove             # proves the claims
    stet test --scripts    # runs the tests, many of them in Chromium
    stet release           # writes the site to site/dist

### A first game

1. In a browser that has no saved game, open <http://127.0.0.1:8080/?batch=clover&deal=7>. The page says "Two heavy frames hide among six light ones."
2. Press **Trial spin**. It reads "2.83 kg toward E". Two heavy frames pull straight toward E only from either side of it, so they're D and F.
3. Pick F and then H to swap them, which puts F opposite D.
4. Press **Trial spin** again. It reads "No wobble at all", and the log adds "F is 2 kg heavier than H."
5. Press **Full speed**. The page says "A golden run!" and "You spun out 12 kg of honey after 2 trials. That's as good as it gets." You've won three jars.

## The rules

A *deal* gives each frame its hidden weight, and a *load* is the order of the frames, clockwise from the top. Rules in **bold** must always hold. A rule that ends with ✓ and some files is proved in those files, within [the limits below](#what-is-proved-and-what-is-only-tested). The rest are only tested.

### Deals

| Batch | Pairs of frames, in kg | Par |
|-|-|-|
| Clover | 1, 1, 1, 3 | 2 |
| Linden | 1, 1, 3, 3 | 2 |
| Lavender | 1, 2, 2, 3 | 3 |
| Chestnut | 1, 2, 3, 4 | 3 |
| Wildflower | 1, and three secret pairs from 1 to 5 | 4 |

- A deal has its batch's weights, and can be balanced. It starts unbalanced and with no trials, and in the last three batches one swap is never enough. ✓ `deal`, `game`
- Each frame is in exactly one slot, and weighs a whole number of kilograms that never changes. So a trial removes no honey, and stays true. ✓ `drum`, `game`, `session`
- Until full speed, the advice, what's to be drawn, the hints on offer and the warning about full speed give away no more than the trials have, even in mid-spin. ✓ `look_alike`
- A new deal clears the trials, hints, moves and notes.

### Moves and Undo

A *move* is a swap, a "Load again" or a "Load it" that changes the load. You swap two frames by dragging one onto the other, by picking each in turn, or by typing their letters.

- A swap trades two frames and leaves the other six. Frames can't be moved in a tab while its drum spins. ✓ `game`, `session`
- Apart from Undo and a new deal, each change of load is one move. Undo takes back the latest, as far as the last 50, and there's no redo. ✓ `game`, `session`
- **A move and then Undo leave every frame where it was,** even with a trial between them. ✓ `undo`
- **Undo only gives a load that the drum has had in this game.** ✓ `session`
- Undo works just when there's a move to take back, the drum is still and the deal hasn't ended. It's free, changes no trial, hint or note, and leaves no answer by the drum. ✓ `session`
- Undo asks no question. The frames glide back, and a picked one is put down. When Undo can't work, it's dimmed, and its key doesn't even do that.
- A dragged frame is held by the spot where it was pressed, however the page scrolls, and lands in the slot nearest its middle.
- S makes a trial spin, U undoes, and ? opens the help. Letters work with Shift or without, don't repeat while held, and need a Latin layout. Keys held with Ctrl, Alt or Meta are left to the browser.

### Trials and notes

- A trial's pull is the exact sum of all eight frames' pulls. It's zero just when every frame faces one of the same weight. ✓ `pull`
- Trials are unlimited. Each counts from when it starts, and only a new deal takes it back. A repeated load isn't counted, but the same pairs in other slots are. ✓ `session`
- Whenever two trials are one swap apart, the two frames that moved are compared, and the difference is the real one. ✓ `findings`
- The notebook draws your guesses as a dashed loop, and the log says which trials they fit.
- Notes fit a trial just when each opposite pair differs on paper by as much as it did in the drum. Only penciling, rubbing out and a new deal change them. ✓ `notes`, `session`
- A pull's words are rounded, so two pulls can read the same, but no wobble reads as zero.
- While pairs that wobbled are in other slots, the advice says only "These pairs wobbled in trial N.", whatever the notes predict.

### Full speed and jars

- A game has one full-speed run, and only after a trial. The deal ends as the run starts, and is won just if the drum is balanced. ✓ `session`, `game`
- A win earns three jars within par, two within three more trials, and one after that. Each hint counts as a trial, and asking the beekeeper gives up the third jar. ✓ `game`
- Any deal can give three jars with no luck. Try ABCDEFGH and ABCDFGHE, find notes that fit both, and run any load that they say will balance. Such notes always exist, though they may be hard to find. ✓ `par`
- The rounded words of those two trials single out the weights too. Wildflower can need a third, ABCDGHEF, which is within its par.
- Afterward, every loop is read for free, even one with no wobble. A loss names the first trial after which some load was made of sure matches (see below), or says that there was none.

### Hints

There are two kinds, and each shows its price by its button.

"Read this loop" is on each trial that wobbled, and adds a sentence for each opposite pair. While that load is in the drum, the chart draws each unequal pair as an arrow in the heavier frame's color, tip to tail from the center to the loop's tip.

"Ask the beekeeper" works in an unfinished game that has a trial, unless this very load had no wobble. Two frames *surely match* if they're equal under all the weights that the batch and the trials allow.

- The beekeeper finds every sure match, and gives the first of these answers that applies. ✓ `matches`, `beekeeper`, `pairing`
  1. It says "ABCDEHGF will balance." if every opposite pair in the drum surely matches.
  2. It says "Put B opposite H." if some load is made of sure matches. The first is the earliest letter that doesn't face a sure match, and the second is the earliest other such letter that surely matches it.
  3. Otherwise it says "Try ABCDFGHE next."
- The load to try has a "Load it" button. It's the tried load that comes first alphabetically, with its last four frames each moved back a slot among themselves.
- **A hint is never wrong, and never peeks at the deal.** A reading gives the four real differences, clockwise from the top, and an answer follows from the batch, the trials and the load alone. ✓ `findings`, `beekeeper`, `deal`, `game`
- **Doing what the beekeeper says always wins, with at most one more trial.** Two steps of that are proved in `beekeeper`: no "Try" follows the suggested trial, and each "Put" leaves more frames facing a sure match, whichever of the two is moved.
- **Nothing but a new deal takes back a hint's price, and nothing charges it twice.** So an answer that's already listed is free. Nothing else is charged as a hint. ✓ `game`, `session`
- A hint is given only while the drum is still, and moves no frame and changes no note. ✓ `session`
- Every answer stays listed. The latest is also by the drum until the load or the trials change, and doesn't come back when the load does.

### Questions

A game is *under way* if it's unfinished and has a trial, even one that's still spinning.

- A game under way loses its notes to "Rub out", or gives way to a new deal, only after you confirm. ✓ `app`
- At any other time, those happen at once, so notes made before any trial go unasked.
- Four pairs that wobbled together go to full speed only after you confirm, whatever their slots and whichever way round. The check picks out just those loads, so never a winning one. ✓ `app`, `game`
- That question is "This load wobbled in trial N" if this very load is in the log. Otherwise it's "These pairs wobbled in trial N", naming the earliest. Any other load runs unasked.
- These three questions are dropped when another tab changes the game. Those about a new deal and rubbing out also go when it changes the notes.

### Links

The link button copies an address that names the deal, and always gives the same weights.

- A link resumes its deal if that's the unfinished game. Otherwise it starts that deal afresh, even if it has just ended, unless another game is under way. ✓ `sitting`
- Jars stay, and a replayed deal can earn more. A plain reload still shows an ending.
- **No link wipes a game under way unless you confirm.** ✓ `app`, `sitting`
- **That question, "Leave these frames?", waits for its answer,** even if another tab ends the game. It goes unanswered only if another tab opens that very deal. Escape counts as "Keep playing".
- A link stays in the address until it's answered, its deal is open or it's called damaged. ✓ `app`
- Until then, a reload is like opening the link again, so it asks only if a game is still under way. Afterward, a reload brings back neither the link nor its notice.
- An address with a `batch` or a `deal` either is read as the very deal that it names, or is damaged and leaves the saved game as it was. ✓ `sitting`
- A damaged link opens as no link would. Half a second later, so that a screen reader hears it, the page says "That link is damaged, so this may not be the deal you were sent." until that's dismissed. Other parts of an address are ignored.

### Saving and best scores

- The browser keeps one game, with its hints, moves and notes, and every tab follows it. The page never goes back to an older game or score, but if two tabs move within a few milliseconds, one move may be lost.
- A spin's outcome and jars are saved as it starts, so a reload can't take it back, and neither a reload nor a link loses the jars.
- If the browser can't save, the page says so, and a reload loses what wasn't saved. That can also happen in a tab that still runs an older page.
- Only a win, or a saved score that's read back, changes a best score, and neither lowers one. No two scores share a key. ✓ `shelf`
- **A best score that has been shown is never lost or lowered, even if the browser is killed.** So a new best is shown once it's on the disk. If the browser won't store it, it's shown anyway, with a notice, and the browser may ask before the tab closes.
- After a kill, the scores may appear a moment after the page opens. The whole game may go back to an earlier moment, by a minute or so in Chromium.
- An older page's save opens, with no hints or moves if it had none. Its scores are safe from a crash a moment after this page opens.
- The weights are saved too, so a determined player can look. A save that's edited by hand can have any weights that balance, whatever its batch and number, and any loads for Undo. Its hints may be wrong, but it mustn't crash the page.
- Each save is checked as it's read. It's dropped if its weights can't balance, or its frames, trials or ending disagree with them. So is one with a reading of no trial that wobbled, or an answer by the drum that isn't listed.

### The picture

- **The picture shows the game as it is, whatever was painted before.** After the browser's graphics restart, it comes back by itself, even in a spin or a hidden tab.
- The chart zooms out to hold the arrows of every loop that's been read, so it stays still as frames are swapped.
- On the chart, no number or label hides another, and the scale goes where it hides the least. Both are at least 12 pixels tall on a picture that's 300 or more across, until the extractor walks off.
- Undo is at the drum's top left, away from both spin buttons, and stays in view with the drum as a phone scrolls. A count that doesn't fit beside the batch's title goes under it.

## What is proved, and what is only tested

Each rule with a ✓ is proved for every deal, whatever you do in one tab. The compiler also checks that no button or key goes around those rules to deal, spin or ask the beekeeper. The proofs have these limits:

- They're about the game's rules, and not the page. It's only tested that each button and key does its job, that the address is split into its parts, and that results become the right words and pictures.
- Saving, reloading and other tabs are only tested, and the proofs about deals, hints and Undo don't cover a save that was edited by hand.
- Where the page asks first, it's proved that you said yes to a dialog, but not what it asked. That rests on Stet's experimental model of a page.
- They don't rule out an error that stops a step partway.

The tests go furthest in these places:

- All five million deals are made, which shows that dealing ends, and are compared with fixed fingerprints. One of each batch is checked in the browser too.
- The beekeeper is followed to a win from a trial of ABCDEFGH, with all 21,183 sets of weights that the batches allow. The same sets show that the rounded words are enough.
- The words and the arrows are tested for every possible pull, and the chart's layout on generated games.
- Plain models are compared with the session, the beekeeper, the trial that a loss names, play in two tabs, and links in three.
- Five pairs of deals whose trials agree show the same text, labels and colors at 48 points until full speed. Two pairs also take hints. Only this shows that the notebook, the log and the labels give nothing away.
- A real Chromium has its graphics restarted, and must paint the same pixels. It's also killed after two wins, and more crashes are simulated.

The riddles' words, and the words and numbers on the canvas, have been checked only by eye. Nobody has tried a power cut, listened to the sounds, or heard a screen reader, though the damaged link's notice and the beekeeper's answer are tested to reach live regions.

## The code

The page is in site/src.

| Part | Files |
|-|-|
| The rules, with no vars or views | `drum`, `pull`, `batch`, `deal`, `game`, `findings`, `matches`, `beekeeper`, `notes`, `shelf`, `sitting`, `session` |
| Proofs that the page doesn't run | `look_alike`, `pairing`, `par`, `undo` |
| What to show, as plain functions | `advice`, `scene`, `motion`, `glide`, `wobble`, `tugs`, `lettering`, `layout`, `colors`, `vector` |
| The session in play, and its spin | `play`, `spin_clock`, `sound` |
| Saving and other tabs, best scores, links and questions | `saving`, `shelving`, `links`, `questions` |
| The pointer and the keyboard | `hand`, `keys` |
| The views | `app`, `stage`, `slots`, `controls`, `asking`, `notebook`, `trial_log`, `dial`, `batch_picker`, `jars`, `help` |
| The canvas, which `stage` keeps painted | `paint/` |

Each .tests file there covers the module or subject that it's named for. player.tests has the page tests' helpers, samples.tests has the weights of the deals that tests use, and slow_beekeeper.tests is a plain model. Keep the models and spec functions apart from the code that they check. The scripts in test/ try every deal and crash Chromium.

The page uses Stet's look, icons, dialogs, toasts, tooltips and shortcuts, but leaves three parts. extra/sortable shifts rows along a list, whereas frames trade places around a circle. extra/data_table sorts and filters records, whereas the notebook is a grid of toggles and the log has a fixed order. extra/undo keeps whole copies, with redo, and forgets them when another tab makes a change, whereas here only the load goes back and tabs share the moves.
