// The batch's riddle, the beekeeper's advice, and the buttons that spin the drum.
import icons { Icon }
import ./advice
import ./play

pub view Controls() {
  live batch = play.game.batch
  live said = if play.spin is none {
    advice.advice_for(play.game, play.notes)
  } else {
    advice.while_spinning
  }

  <section class="controls">
    <div class="batch">
      <h2>"{@batch.title} honey"</h2>
      <p class="tally">"{play.game.trials.size.with_noun("trial", "trials")} · par {@batch.par}"</p>
      <p class="riddle">{@batch.riddle()}</p>
    </div>
    <div class="advice" role="status">
      <strong>{@said.headline}</strong>
      <p>{@said.detail}</p>
    </div>
    <div class="actions">
      <button class="trial-button" aria-disabled={not play.can_move} on.click={play.trial_spin()}>
        <Icon name={icons.rotate_cw}/>
        "Trial spin"
      </button>
    </div>
  </section>
}
