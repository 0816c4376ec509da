// Every trial so far, with the newest first.
import icons { Icon }
import ./colors
import ./game { Trial }
import ./layout
import ./play
import ./reading
import ./vector { Vector }
import ./wobble

// A dial is 120 units across. Its letters are outside the ring where the chart's reach ends.
const dial_reach = 38.0
const letter_radius = 50.0

pub view TrialLog() {
  <section class="log" aria-label="Trials">
    <h2>"Trials"</h2>
    if play.game.trials.is_empty() {
      <p class="nothing">"Each spin's loop will be kept here."</p>
    }
    <ol>
      for index in reverse 0..play.game.trials.size {
        trial = play.game.trials.get(index) else continue
        <Entry index={index} trial={trial}/>
      }
    </ol>
  </section>
}

view Entry(index: Int, trial: Trial) {
  live is_current = trial.load == play.game.load

  <li class.current={@is_current}>
    <Dial trial={trial}/>
    <div class="findings">
      <strong><span class="ordinal">"{index + 1}"</span>" {reading.describe(trial)}"</strong>
      if reading.latest_comparison(play.game.trials, index) is some((_, comparison)) {
        <p class="comparison">{comparison.sentence()}</p>
      }
      <div class="foot">
        if @is_current {
          <small>"In the drum"</small>
        } else if not play.game.is_over() {
          <button
            class="link"
            aria-label="Load trial {index + 1} again"
            disabled={not play.can_move}
            on.click={play.rearrange(trial.load)}
          >
            "Load again"
          </button>
        }
        if not play.notes.is_blank() { <Verdict fits={play.notes.fit(trial)}/> }
      </div>
    </div>
  </li>
}

view Verdict(fits: Bool) {
  <span class="verdict" class.fits={fits}>
    <Icon name={if fits { icons.check } else { icons.x }}/>
    if fits { "Your notes fit" } else { "Your notes don't fit" }
  </span>
}

view Dial(trial: Trial) {
  live kilogram = dial_reach / F64(play.game.batch.reach)

  <svg
    viewBox="-60 -60 120 120"
    role="img"
    aria-label="Clockwise from the top: {trial.load.letters()}"
  >
    <circle class="face" r={dial_reach}/>
    for slot, frame in trial.load.frames key slot {
      place = Vector.toward(layout.slot_turns(slot))
      <line class="spoke" x2={place.x * dial_reach} y2={place.y * dial_reach}/>
      <text x={place.x * letter_radius} y={place.y * letter_radius} fill={colors.tag_color(frame)}>
        {frame.letter}
      </text>
    }
    if trial.pull.is_balanced() {
      <circle class="steady" r="6"/>
    } else {
      <polygon class="loop" points={loop_points(trial.pull.arrow() * @kilogram)}/>
    }
    if not play.notes.is_blank() {
      predicted = play.notes.predict(trial.load).arrow()
      <polygon class="predicted" points={loop_points(predicted * @kilogram)}/>
    }
  </svg>
}

fn loop_points(tip: Vector) -> Text {
  wobble.loop_to(tip).map(point => "{point.x.to_fixed(1)},{point.y.to_fixed(1)}").join(" ")
}
