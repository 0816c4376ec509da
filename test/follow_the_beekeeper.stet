// Does what the beekeeper says, with all the weights that each batch allows, whether or not they're
// ever dealt. It must always end in a balanced drum, with one more trial at most.
import /site/src/batch { Batch }
import /site/src/beekeeper
import /site/src/drum { Load, opposite }
import /site/src/game { Trial }
import /site/src/pull { Weights }

// "Put B opposite H" can be done by moving either frame.
fn wins(batch: Batch, weights: Weights, moves_first: Bool) -> Bool {
  var load = Load.alphabetical()
  var trials: List<Trial> = [Trial { load, pull: weights.pull(load) }]

  // That's one load to try, three pairs to put right, and the last word.
  for _ in 0..5 {
    match beekeeper.answer_for(batch, trials, load) {
      :will_balance(named) => {
        return named == load and weights.pull(load).is_balanced() and trials.size <= 2
      }
      :put_opposite(first, second) => {
        (moved, stays) = if moves_first { (first, second) } else { (second, first) }
        load.swap(load.slot_of(moved), opposite(load.slot_of(stays)))
      }
      :try_next(next) => {
        load = copy next
        trials.push(Trial { load, pull: weights.pull(load) })
      }
    }
  }

  false
}

fn main() -> u8 {
  var games = 0
  var weights = Weights { kilograms: [1; 8] }
  for number in 0..390_625 {
    for i in 0..8 { weights.kilograms[i] = 1 + number / (5).pow(i) % 5 }
    for batch in Batch.all {
      if not batch.allows(weights) { continue }
      games += 1
      if not wins(batch, weights, true) or not wins(batch, weights, false) {
        Log.line(
          "the beekeeper fails in {batch.name} with {weights.kilograms.map(kg => "{kg}").join(" ")}"
        )
        return 1
      }
    }
  }

  if games == 28 + 70 + 420 + 2520 + 18_145 { 0 } else { 1 }
}
