// Asking the beekeeper, and the answers so far.
import icons { Icon }
import ./drum { Load }
import ./play

pub view AskBeekeeper() {
  var presses = 0

  fn ask() {
    play.ask_beekeeper()
    @presses += 1
  }

  <div class="asking">
    if not play.game.is_over() {
      <small id="price-of-asking">
        "Each new answer counts as one trial, and asking gives up the third jar."
      </small>
      // This stays focusable while the drum spins, so that the keyboard doesn't lose its place.
      <button
        class="priced"
        aria-describedby="price-of-asking"
        aria-disabled={not play.can_ask}
        data-tip={why_not()}
        on.click={ask()}
      >
        <Icon name={icons.message_circle}/>
        "Ask the beekeeper"
      </button>
    }
    <div class="reply">
      <div role="status">
        // With a new key at each press, a screen reader says even the same answer again.
        if play.game.fresh_answer is some(answer) {
          <strong class="answer" key={@presses}>{answer.sentence()}</strong>
        }
      </div>
      if play.game.fresh_answer is some(:try_next(load)) and not play.game.is_over() {
        <button class="link" disabled={not play.can_move} on.click={load_it(load)}>
          "Load it"
        </button>
      }
    </div>
  </div>
}

fn why_not() -> Text? {
  if play.game.can_ask() { return none }
  if play.game.trials.is_empty() { "Make a trial spin first" } else { "This load had no wobble" }
}

// The button goes once the load has changed, so the focus moves on to the next thing to press.
fn load_it(load: Load) {
  play.rearrange(load)
  Window.focus("trial-spin")
}

pub view AnswerList() {
  if play.game.has_asked() {
    <section class="answers" aria-label="The beekeeper's answers">
      <h2>"The beekeeper's answers"</h2>
      <ol>
        for place, answer in play.game.answers.keys() key place { <li>{answer.sentence()}</li> }
      </ol>
    </section>
  }
}
