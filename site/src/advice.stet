// What the beekeeper says about the load that's in the drum.
import ./game { Game }
import ./reading

pub data Advice { headline: Text, detail: Text }

pub const while_spinning = Advice { headline: "Spinning…", detail: "Watch the pen on the chart." }

pub fn advice_for(game: Game) -> Advice {
  if game.trials.is_empty() {
    return Advice {
      headline: "Which frames are heavy?",
      detail: "Give the drum a trial spin. It balances only when each frame is opposite one of the same weight.",
    }
  }

  index = game.current_trial() else return Advice {
    headline: "This load hasn't been tried",
    detail: "Check it with a trial spin or, if you're sure of it, go to full speed.",
  }

  Advice { headline: reading.describe(game.trials[index]), detail: next_step(game, index) }
}

fn next_step(game: Game, index: Int) -> Text {
  if game.trials[index].pull.is_balanced() {
    return "The drum is balanced. Take it up to full speed!"
  }

  if reading.latest_comparison(game.trials, index) is some((earlier, comparison)) {
    return "That's one swap from trial {earlier + 1}, and the change shows that {comparison.sentence()}"
  }

  "The loop points to the heavy side. Drag one frame onto another, or pick two, to swap them."
}
