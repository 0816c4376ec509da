// The puzzles, from the easiest to the hardest.
import json { Json }
import ./pull { Weight, Weights, heaviest, lightest }

// - `par` is the most trials and hints, counted together, that can still earn three jars.
// - `odd_pairs` is the fewest pairs of opposite frames that start out unequal.
pub table Batch | title: Str   | par: Int | odd_pairs: Int {
  clover        | "Clover"     | 2        | 2
  linden        | "Linden"     | 2        | 2
  lavender      | "Lavender"   | 3        | 3
  chestnut      | "Chestnut"   | 3        | 3
  wildflower    | "Wildflower" | 4        | 3
}

pub Batch is Json

// Frames come in four pairs of equal weight, since nothing else can balance.
pub type Pairs = [Weight; 4]

// The weights that the player is told of. Wildflower's are a secret, and differ from deal to deal.
pub table Batch.pairs(self) -> Pairs? {
  :clover     => [1, 1, 1, 3]
  :linden     => [1, 1, 3, 3]
  :lavender   => [1, 2, 2, 3]
  :chestnut   => [1, 2, 3, 4]
  :wildflower => none
}

pub table Batch.riddle(self) -> Str {
  :clover     => "Two heavy frames hide among six light ones."
  :linden     => "Four frames are heavy and four are light."
  :lavender   => "Two are light, two are heavy, and four are in between."
  :chestnut   => "Four weights, and two frames of each."
  :wildflower => "Four secret pairs, from 1 to 5 kg. The lightest is 1 kg."
}

pub fn Batch.next(self) -> Batch? { Batch.all.get(Int(self) + 1) }

// The weights that a frame of this batch might have, from the lightest.
pub fn Batch.possible_weights(self) -> List<Weight> {
  var weights = List<Weight>()
  for weight in lightest..=heaviest {
    if @frames_weighing(weight) != 0 { weights.push(weight) }
  }

  weights
}

// This is none if it's a secret.
pub fn Batch.frames_weighing(self, weight: Weight) -> Int? {
  2 * (try @pairs()).count(other => other == weight)
}

// Whether someone who knows only the batch's weights, or its riddle, has to allow for these.
pub fn Batch.allows(self, weights: Weights) -> Bool {
  claim result
    == if @pairs() is some(pairs) {
      every weight: Weight {
        weights.count(weight) == 2 * pairs.count(other => other == weight)
      }
    } else {
      weights.kilograms.has(1) and every weight: Weight { weights.count(weight) % 2 == 0 }
    }

  for weight in lightest..=heaviest {
    count = weights.count(weight)
    if count % 2 != 0 or count != (@frames_weighing(weight) else count) { return false }
  }

  weights.kilograms.has(lightest)
}

expect Batch.clover.possible_weights() == [1, 3]
expect Batch.wildflower.possible_weights() == [1, 2, 3, 4, 5]
expect Batch.lavender.frames_weighing(2) == 4
expect Batch.wildflower.frames_weighing(2) is none
