// What the beekeeper says about the load that's in the drum.
import ./game { Game, Trial }
import ./notes { Notes }
import ./reading

pub data Advice { headline: Text, detail: Text }

pub const while_spinning = Advice { headline: "Spinning…", detail: "Watch the pen on the chart." }

pub fn advice_for(game: Game, notes: Notes) -> Advice {
  if game.trials.is_empty() {
    return Advice {
      headline: "Which frames are heavy?",
      detail: "Give the drum a trial spin. It balances only when each frame is opposite one of the same weight.",
    }
  }

  index = game.current_trial() else return Advice {
    headline: "This load hasn't been tried",
    detail: "{prediction(game, notes)}Give it a trial spin, or go to full speed if you're sure.",
  }

  Advice { headline: reading.describe(game.trials[index]), detail: next_step(game, index) }
}

fn prediction(game: Game, notes: Notes) -> Text {
  if notes.is_blank() { return "" }
  imagined = Trial { load: game.load, pull: notes.predict(game.load) }
  if imagined.pull.is_balanced() { return "Your notes predict no wobble at all. " }
  "Your notes predict {reading.describe(imagined)}. "
}

fn next_step(game: Game, index: Int) -> Text {
  if game.trials[index].pull.is_balanced() {
    return "The drum is balanced. Take it up to full speed!"
  }

  if reading.latest_comparison(game.trials, index) is some((earlier, comparison)) {
    return "That's one swap from trial {earlier + 1}, and the change shows that {comparison.sentence()}"
  }

  "The loop points to the heavy side. Drag one frame onto another, or pick two, to swap them."
}
