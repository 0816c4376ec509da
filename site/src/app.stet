// The page: the extractor on one side, and the bench on the other.
import icons { Icon }
import router
import site
import widgets/dialog
import widgets/shortcuts
import widgets/toasts
import widgets/tooltips
import ./asking { AnswerList }
import ./batch_picker { BatchPicker }
import ./beekeeper
import ./controls { Controls }
import ./deal { Deal }
import ./drum { pair_alike }
import ./game { Game }
import ./hand
import ./help { Help }
import ./keys
import ./links
import ./notebook { Notebook }
import ./play
import ./questions
import ./saving
import ./session { Session }
import ./sitting { Link }
import ./sound
import ./stage { Stage }
import ./trial_log { TrialLog }

// The site works in any folder.
const config = site.Config { base: "./" }

// Every handler has to go through the session, whose claims say what a move may do.
claim never uses Session.new except [play.open_session, saving.catch_up, Session.start]
claim never uses Game.new except [play.open_session, Session.start]
claim never uses Deal.new except [Game.new]

// The weights are felt only by a spin that counts.
claim never uses Game.trial_spin except [Session.trial_spin]
claim never uses Game.run_at_full_speed except [Session.run_at_full_speed]
claim never uses Session.trial_spin except [play.trial_spin]
claim never uses Session.run_at_full_speed except [play.run_at_full_speed]

// The beekeeper gives only an answer that's paid for.
claim never uses beekeeper.answer_for except [Game.ask_beekeeper]
claim never uses Game.ask_beekeeper except [Session.ask_beekeeper]

// Only the batch picker, a finished game's buttons and a link make a new deal. The last is listed
// because it stops the action that deals.
claim never uses Session.start except [
  batch_picker.BatchPicker,
  controls.NextButtons,
  links.follow_link,
  questions.drop_deal_and_rub_out_questions,
]

// The page asks before it throws away an unfinished game's trials, even one that's spinning.
claim before Session.start(session) {
  dialog.confirm returned true
    or session.sitting().game.stage != :testing
    or session.sitting().game.trials.is_empty()
}

// It asks before it wipes that game's notes, too.
claim before Session.clear_notes(session) {
  dialog.confirm returned true
    or session.sitting().game.stage != :testing
    or session.sitting().game.trials.is_empty()
}

// The page asks before it runs pairs that wobbled together in a trial, whatever their slots.
claim before Session.run_at_full_speed(session) {
  dialog.confirm returned true
    or session.game.trials.all(
      trial => not pair_alike(trial.load, session.game.load) or trial.pull.is_balanced()
    )
}

// A link stays in the address until it has been answered, its deal is open or it's called damaged.
claim before router.replace(_) {
  dialog.confirm returned _ or Link.names returned true or links.own_up_to_damaged_link returned _
}

var listener = shortcuts.Listener()
var shows_help = false

view Page() {
  <div class="honey-house light" on.keydown={press_key(event)}>
    <header class="top">
      <h1>"The Wobbling Honey Extractor"</h1>
      <BatchPicker/>
      <Tools/>
    </header>
    <main>
      <Stage/>
      <div class="bench">
        <Controls/>
        <Notebook/>
        <AnswerList/>
        <TrialLog/>
      </div>
    </main>
    if @shows_help { <Help on.close={@shows_help = false}/> }
    <dialog.ConfirmDialog/>
    <toasts.ToastList/>
    <tooltips.Tooltips/>
  </div>
}

view Tools() {
  <div class="tools">
    <button
      class="icon ghost"
      aria-label="Copy a link to this deal"
      data-tip="Copy a link to this deal"
      on.click={links.copy_link()}
    >
      <Icon name={icons.link}/>
    </button>
    <button
      class="icon ghost"
      aria-label="Sound"
      data-tip="Sound"
      aria-pressed={sound.is_on}
      on.click={sound.toggle()}
    >
      <Icon name={if sound.is_on { icons.volume_2 } else { icons.volume_x }}/>
    </button>
    <button
      class="icon ghost"
      aria-label="How to play"
      data-tip="How to play"
      on.click={@shows_help = true}
    >
      <Icon name={icons.circle_question_mark}/>
    </button>
  </div>
}

fn press_key(event: KeyEvent) {
  if event.repeat { return }
  shortcut = @listener.press(event, keys.commands()) else return
  match shortcut {
    :pick(frame) => hand.choose(play.game.load.slot_of(frame))
    :put_back => hand.let_go()
    :trial_spin => play.trial_spin()
    :undo => play.undo()
    :help => @shows_help = true
  }
}
