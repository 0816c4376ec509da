// What the beekeeper answers when asked. It's given neither the deal nor the notes.
import json { Json }
import ./batch { Batch }
import ./drum { Frame, Load }
import ./game { Trial }
import ./matches { Possibilities }

pub type Answer = will_balance(Load) | put_opposite(Frame, Frame) | try_next(Load)

pub Answer is Json

pub fn answer_for(batch: Batch, trials: [Trial], load: Load) -> Answer {
  require not trials.is_empty()

  possible = Possibilities(batch, trials)
  astray = Frame.all.filter(frame => not possible.surely_match(frame, load.partner(frame)))
  first = astray.first() else return :will_balance(load)
  if not possible.pair_up() { return :try_next(linking_load(trials)) }
  second = astray.first_where(other => other != first and possible.surely_match(first, other))
    else panic("a frame in an even group has a match that's free")
  :put_opposite(first, second)
}

// In a load that's been tried, the last four frames each move back a slot among themselves. The
// two trials then link every frame to every other, so all the differences are known.
fn linking_load(trials: [Trial]) -> Load {
  // Going by the letters gives the same load in whatever order the trials were made.
  tried = trials.min_by(trial => trial.load.letters()) else panic("there's a trial")
  tried.load.swapped(4, 5).swapped(5, 6).swapped(6, 7)
}

pub table Answer.sentence(self) -> Text {
  :will_balance(load)          => "{load.letters()} will balance."
  :put_opposite(first, second) => "Put {first.letter} opposite {second.letter}."
  :try_next(load)              => "Try {load.letters()} next."
}
