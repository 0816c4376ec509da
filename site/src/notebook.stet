// A grid in which to pencil in a weight for each frame.
import ./colors
import ./drum { Frame }
import ./play
import ./pull { Weight }
import ./questions

pub view Notebook() {
  <section class="notebook" aria-label="Notebook">
    <div class="title">
      <h2>"Notebook"</h2>
      if not play.notes.is_blank() {
        <button class="link" on.click={questions.confirm_and_rub_out()}>"Rub out"</button>
      }
    </div>
    <div class="sheet">
      <div class="line" aria-hidden="true">
        <span></span>
        for frame in Frame.all {
          <span class="tag" style.background-color={colors.tag_color(frame)}>{frame.letter}</span>
        }
      </div>
      for weight in play.game.batch.possible_weights() { <Line weight={weight}/> }
    </div>
    <p class="caption" aria-live="polite">{caption()}</p>
  </section>
}

fn caption() -> Text {
  trials = play.game.trials
  if play.notes.is_blank() or trials.is_empty() {
    return "Pencil in your guesses, and a dashed loop shows the pull that they'd give. A blank counts as 1 kg."
  }

  fitting = trials.count(trial => play.notes.fit(trial))
  score = "Your notes fit {fitting} of {trials.size.with_noun("trial", "trials")}."
  if fitting == trials.size {
    "{score} A trial compares only opposite frames, so other weights may fit too."
  } else {
    "{score} Change them until each dashed loop lies on its golden one. A blank counts as 1 kg."
  }
}

view Line(weight: Weight) {
  live marked = play.notes.count(weight)

  <div class="line" role="group" aria-label="{weight} kg">
    <span class="weight">
      <b>"{weight} kg"</b>
      if play.game.batch.frames_weighing(weight) is some(dealt) {
        <small class.too-many={@marked > dealt}>"{@marked} of {dealt}"</small>
      }
    </span>
    for frame in Frame.all {
      <button
        class="plain cell"
        aria-label="{frame.letter} weighs {weight} kg"
        aria-pressed={play.notes.guess(frame) == weight}
        on.click={play.pencil_in(frame, weight)}
      >
        "{weight}"
      </button>
    }
  </div>
}
