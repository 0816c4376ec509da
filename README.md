# The Wobbling Honey Extractor

A puzzle in a web page. An extractor spins eight covered frames that look alike but hold different amounts of honey. Each trial spin draws a loop that shows which way the drum pulls, and how hard. Work out the weights, put each frame opposite its equal, and run it at full speed. A balanced drum turns to gold, and any other walks off across the floor.

- **Swap** two frames by dragging one onto the other, by picking each in turn, or by typing their letters. S makes a trial spin, and ? opens the help.
- **One swap between two trials** tells you how those two frames compare.
- **The notebook** draws your guesses as a dashed loop, and the log says which trials they fit.
- **Five batches** run from two heavy frames to four secret pairs. Fewer trials earn more jars.
- **The link button** copies an address that gives a friend the same deal.

It's written in Stet, whose pages are experimental. It has been tried only in Chromium, and needs Node 22.15 or later to build.

    stet run --watch    # serves it at http://127.0.0.1:8080
    stet prove          # proves the claims
    stet test           # runs the tests, many of them in Chromium
    stet release        # writes the site to site/dist

## The rules that it keeps

These are proved, for every deal and every order of moves.

- Each frame is in exactly one slot (`drum.stet`).
- Each frame weighs a whole number of kilograms, and no swap or spin changes that. So a trial removes no honey, and every trial in the log stays true (`game.stet`).
- A trial's pull is the sum of all eight frames' pulls. It's worked out exactly, with no rounding, and is zero just when every frame is opposite one of the same weight (`pull.stet`).
- Every deal has an arrangement that balances, and doesn't start in one (`deal.stet`).
- A full-speed run wins if the drum is balanced, and loses if it isn't (`game.stet`).
- When two frames are compared from a single swap, the difference is the real one (`reading.stet`). That every single swap is noticed, and the sentence that reports it, are only tested.
- Two well-chosen trials fix the difference between any two frames, so par can always be reached by reasoning (`reading.stet`).
- Recording a score never lowers the best for any batch (`shelf.stet`).

These are only tested.

- Dealing comes to an end, and gives the weights that the batch announces.
- Turning an exact pull into the loop's length, its direction and its words. No wobble is so small that it reads as zero.
- How many jars a number of trials earns, and whether the notes fit a trial.
- All that the page shows and does: the canvas, dragging, the keys, links and saving. The tests read the canvas by its pixels, so the words and numbers painted on it have only been checked by eye.

The sounds are played during the tests, but nobody has listened to them.

## Choices that the brief left open

- Trials are unlimited. Spinning a load that's already in the log isn't counted again.
- Full speed needs one trial first, and ends the deal either way. The page asks before it runs a load that's known to wobble.
- A win within par earns three jars, within three more trials two, and after that one.
- A spin's outcome is saved when it starts, so a reload can't take it back.
- The browser keeps the best scores and one game, which is the one last played in any tab. Opening a link to another deal replaces that game. Its weights are kept there too, so nothing stops a determined player from looking.

## The code

It's all in site/src.

| Part | Files |
|-|-|
| The rules, with no vars or views | `drum`, `pull`, `batch`, `deal`, `game`, `reading`, `notes`, `shelf`, `sitting` |
| What to show, as plain functions | `advice`, `scene`, `motion`, `glide`, `wobble`, `layout`, `colors`, `vector` |
| The state and the input | `play`, `hand`, `keys`, `sound` |
| The views | `app`, `stage`, `slots`, `controls`, `notebook`, `trial_log`, `dial`, `batch_picker`, `jars`, `help` |
| The canvas | `paint/` |

The page uses Stet's look, icons, dialogs, toasts, tooltips and shortcuts. It leaves two parts that might seem to fit. extra/sortable moves a row along a list and shifts the others, but here two frames trade places around a circle on a canvas. extra/data_table is for records to sort and filter, but the notebook is a grid of toggles, and the log is a list of pictures in a fixed order.
