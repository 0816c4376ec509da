// The free advice about the load that's in the drum.
import ./drum { Load, opposite, slot_count }
import ./findings
import ./game { Game, Trial }
import ./matches
import ./motion { Run }
import ./notes { Notes }
import ./pull { Weights }

pub data Advice { headline: Text, detail: Text, hindsight: Text? = none }

pub table during(run: Run) -> Advice {
  :trial => Advice { headline: "Spinning…", detail: "Watch the pen on the chart." }
  else   => Advice { headline: "Full speed…", detail: "Stand back!" }
}

pub fn advice_for(game: Game, notes: Notes) -> Advice {
  if game.revealed() is some(deal) {
    if game.stage == :harvested { return praise(game, deal.weights) }
    return Advice { ..mismatches(game.load, deal.weights), hindsight: hindsight(game) }
  }

  if game.trials.is_empty() {
    return Advice {
      headline: "Which frames are heavy?",
      detail: "Start with a trial spin. To balance, each frame must face one of the same weight.",
    }
  }

  index = game.current_trial()
    else return Advice { headline: "This load hasn't been tried", detail: prediction(game, notes) }

  Advice { headline: findings.describe(game.trials[index]), detail: next_step(game, index) }
}

fn prediction(game: Game, notes: Notes) -> Text {
  if game.wobbled_in() is some(index) { return "These pairs wobbled in trial {index + 1}." }
  if notes.is_blank() {
    return "Give it a trial spin, or go to full speed if you're sure."
  }

  imagined = Trial { load: game.load, pull: notes.predict(game.load) }
  if not imagined.pull.is_balanced() { return "Your notes predict {findings.describe(imagined)}." }
  if game.trials.find_where(trial => not notes.fit(trial)) is some(index) {
    return "Your notes predict no wobble at all. But they don't fit trial {index + 1}, so mend them first."
  }

  "Your notes predict no wobble at all. Check it, or trust them at full speed."
}

fn next_step(game: Game, index: Int) -> Text {
  if game.trials[index].pull.is_balanced() {
    return "The drum is balanced. Take it up to full speed!"
  }

  compared = findings.comparisons(game.trials, index)
  sentences = compared.map(((_, comparison)) => comparison.sentence()).join(" ")
  match compared {
    [] => "The loop points to the heavy side. Pick two frames, or drag one, to swap them."
    [(earlier, _)] =>
      "That's one swap from trial {earlier + 1}, and the change shows that {sentences}"
    else => "That's one swap from each of {compared.size} trials. {sentences}"
  }
}

// The trials and any hints, as in "2 trials + 1 hint".
pub fn spent(game: Game, joiner: Str) -> Text {
  trials = game.trials.size.with_noun("trial", "trials")
  if game.hint_count() == 0 { return trials }
  "{trials} {joiner} {game.hint_count().with_noun("hint", "hints")}"
}

fn praise(game: Game, weights: Weights) -> Advice {
  aim = if game.jars() == 3 {
    "That's as good as it gets."
  } else if game.has_asked() {
    "The third jar needs a win without asking the beekeeper, and within par."
  } else {
    "Do it in {game.batch.par} for all three jars."
  }

  Advice {
    headline: "A golden run!",
    detail: "You spun out {weights.total()} kg of honey after {spent(game, "and")}. {aim}",
  }
}

fn mismatches(load: Load, weights: Weights) -> Advice {
  var pairs = List<Text>()
  for slot in 0..slot_count / 2 {
    (near, far) = (load.frames[slot], load.frames[opposite(slot)])
    if weights.of(near) != weights.of(far) {
      pairs.push("{near.letter} ({weights.of(near)} kg) and {far.letter} ({weights.of(far)} kg)")
    }
  }

  Advice { headline: "It walked off!", detail: "These pairs didn't match: {pairs.join("; ")}." }
}

fn hindsight(game: Game) -> Text {
  index = matches.first_sure_trial(game.batch, game.trials)
    else return "Your trials weren't enough to be sure."
  "After trial {index + 1} you had enough to be sure."
}
