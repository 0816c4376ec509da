// Every trial so far, with the newest first.
import icons { Icon }
import ./dial { Dial }
import ./findings
import ./game { Trial }
import ./play
import ./scene

pub view TrialLog() {
  <section class="log" aria-label="Trials">
    <h2>"Trials"</h2>
    if play.game.trials.is_empty() {
      <p class="nothing">"Each spin's loop will be kept here."</p>
    }
    <ol>
      for index in reverse 0..play.game.trials.size {
        trial = play.game.trials.get(index) else continue
        <Entry index={index} trial={trial}/>
      }
    </ol>
  </section>
}

view Entry(index: Int, trial: Trial) {
  live predicted = if play.notes.is_blank() { none } else { some(play.notes.predict(trial.load)) }
  live is_current = trial.load == play.game.load

  <li class.current={@is_current}>
    <Dial trial={trial} reach={scene.reach_for(play.game, none)} predicted={@predicted}/>
    <div class="findings">
      <strong id="trial-{index}">
        <span class="ordinal">"{index + 1}"</span>" {findings.describe(trial)}"
      </strong>
      for (earlier, comparison) in findings.comparisons(play.game.trials, index) key earlier {
        <p class="comparison">{comparison.sentence()}</p>
      }
      if play.game.is_read(index) {
        <div class="tugs" id="tugs-{index}" tabindex="-1">
          for slot, tug in findings.tugs_of_war(trial) key slot { <p>{tug.sentence()}</p> }
        </div>
      } else if play.game.can_read(index) {
        <ReadButton index={index}/>
      }
      <div class="foot">
        if @is_current {
          <small>"In the drum"</small>
        } else if not play.game.is_over() {
          <button
            class="link"
            aria-label="Load trial {index + 1} again"
            disabled={not play.can_move}
            on.click={play.rearrange(trial.load)}
          >
            "Load again"
          </button>
        }
        if not play.notes.is_blank() { <Verdict fits={play.notes.fit(trial)}/> }
      </div>
    </div>
  </li>
}

view ReadButton(index: Int) {
  // The button goes, so the focus moves to the sentences, which a screen reader then says.
  fn read() {
    play.read_loop(index)
    Window.focus("tugs-{index}")
  }

  <div class="offer">
    <button
      class="small priced"
      aria-describedby="trial-{index} price-{index}"
      disabled={not play.can_move}
      on.click={read()}
    >
      "Read this loop"
    </button>
    <small id="price-{index}">"Counts as one trial"</small>
  </div>
}

view Verdict(fits: Bool) {
  <span class="verdict" class.fits={fits}>
    <Icon name={if fits { icons.check } else { icons.x }}/>
    if fits { "Your notes fit" } else { "Your notes don't fit" }
  </span>
}
