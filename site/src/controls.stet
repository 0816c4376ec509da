// The batch's riddle, the advice, and the buttons that spin the drum.
import icons { Icon }
import ./advice
import ./asking { AskBeekeeper }
import ./jars { JarRow }
import ./play
import ./questions

pub view Controls() {
  live batch = play.game.batch
  live said = if play.spin is some(spin) {
    advice.during(spin.run)
  } else {
    advice.advice_for(play.game, play.notes)
  }

  <section class="controls">
    <div class="batch">
      <h2>"{@batch.title} honey"</h2>
      <p class="tally">"{advice.spent(play.game, "+")} · par {@batch.par}"</p>
      <p class="riddle">{@batch.riddle()}</p>
    </div>
    <div class="advice {play.game.stage.name}" role="status">
      <div>
        <strong>{@said.headline}</strong>
        <p>{@said.detail}</p>
        if @said.hindsight is some(hindsight) { <p>{hindsight}</p> }
      </div>
      if play.game.stage == :harvested { <JarRow full={play.game.jars()}/> }
    </div>
    <div class="actions">
      if play.game.is_over() { <NextButtons/> } else { <SpinButtons/> }
    </div>
    <AskBeekeeper/>
  </section>
}

// These stay focusable while the drum spins, so that the keyboard doesn't lose its place.
view SpinButtons() {
  <button
    id="trial-spin"
    class="green"
    aria-disabled={not play.can_move}
    on.click={play.trial_spin()}
  >
    <Icon name={icons.rotate_cw}/>
    "Trial spin"
  </button>
  <button
    class="golden"
    aria-disabled={not play.can_run}
    data-tip={if play.game.trials.is_empty() { some("Make a trial spin first") } else { none }}
    on.click={questions.confirm_and_run()}
  >
    <Icon name={icons.sparkles}/>
    "Full speed"
  </button>
}

view NextButtons() {
  live batch = play.game.batch

  if play.game.stage == :harvested and @batch.next() is some(next) {
    <button class="green" on.click={questions.confirm_and_deal(@batch)}>"Deal again"</button>
    <button class="golden" autofocus on.click={questions.confirm_and_deal(next)}>
      "On to {next.name}"
    </button>
  } else {
    <button class="golden" autofocus on.click={questions.confirm_and_deal(@batch)}>
      "Try a new deal"
    </button>
  }
}
