// The page: the extractor on one side, and the beekeeper's bench on the other.
import browser
import icons { Icon }
import site
import widgets/dialog
import widgets/shortcuts
import widgets/toasts
import widgets/tooltips
import ./batch_picker { BatchPicker }
import ./controls { Controls }
import ./hand
import ./help { Help }
import ./keys
import ./notebook { Notebook }
import ./play
import ./sitting { Link }
import ./sound
import ./stage { Stage }
import ./trial_log { TrialLog }

// The site works in any folder.
const config = site.Config { base: "./" }

var listener = shortcuts.Listener()
var shows_help = false

view Page() {
  <div class="honey-house light" on.keydown={press_key(event)}>
    <header class="top">
      <h1>"The Wobbling Honey Extractor"</h1>
      <BatchPicker/>
      <Tools/>
    </header>
    <main>
      <Stage/>
      <div class="bench">
        <Controls/>
        <Notebook/>
        <TrialLog/>
      </div>
    </main>
    if @shows_help { <Help on.close={@shows_help = false}/> }
    <dialog.ConfirmDialog/>
    <toasts.ToastList/>
    <tooltips.Tooltips/>
  </div>
}

view Tools() {
  <div class="tools">
    <button
      class="icon ghost"
      aria-label="Copy a link to this deal"
      data-tip="Copy a link to this deal"
      on.click={copy_link()}
    >
      <Icon name={icons.link}/>
    </button>
    <button
      class="icon ghost"
      aria-label="Sound"
      data-tip="Sound"
      aria-pressed={sound.is_on}
      on.click={sound.toggle()}
    >
      <Icon name={if sound.is_on { icons.volume_2 } else { icons.volume_x }}/>
    </button>
    <button
      class="icon ghost"
      aria-label="How to play"
      data-tip="How to play"
      on.click={@shows_help = true}
    >
      <Icon name={icons.circle_question_mark}/>
    </button>
  </div>
}

action copy_link() {
  skip if running

  link = Link { batch: play.game.batch, seed: play.game.seed }
  address = "{window.location.origin}{window.location.pathname}{link.query()}"
  if await Clipboard.write(address) {
    toasts.show("Link copied. Whoever opens it gets the same frames.", kind: :success)
  } else {
    toasts.show("The link couldn't be copied. It's {address}", duration: 0s)
  }
}

fn press_key(event: KeyEvent) {
  if event.repeat { return }
  shortcut = @listener.press(event, keys.commands()) else return
  match shortcut {
    :pick(frame) => hand.choose(play.game.load.slot_of(frame))
    :put_back => hand.let_go()
    :trial_spin => play.trial_spin()
    :help => @shows_help = true
  }
}
