// How the frames' weights add up to one pull on the drum. It's all in whole numbers, so no rounding
// can make a wobble look like balance.
import json { Json }
import ./drum { Frame, Load, Slot, opposite, pair_alike, slot_count }
import ./vector { Vector }

pub const lightest = 1
pub const heaviest = 5

// In kilograms.
pub type Weight = Int where lightest <= it <= heaviest

// A weight for each frame, from A to H.
pub data Weights { kilograms: [Weight; 8] }

pub fn Weights.of(self, frame: Frame) -> Weight { @kilograms[Int(frame)] }
pub fn Weights.total(self) -> Int { @kilograms.sum(weight => Int(weight)) }
pub fn Weights.count(self, weight: Weight) -> Int { @kilograms.count(other => other == weight) }

pub type Excess = Int where lightest - heaviest <= it <= heaviest - lightest

// Opposite frames pull against each other, so a pull is made of four tugs of war. Each field is how
// far the frame on that side outweighs the one across from it.
pub data Pull { north: Excess, north_east: Excess, east: Excess, south_east: Excess }

pub Weights is Json
pub Pull is Json

pub fn Weights.pull(self, load: Load) -> Pull {
  // This is the sum of all eight frames' pulls, each straight out from the middle through its slot.
  spec slots = range_list(0, slot_count)
  claim result.east == slots.sum(slot => @of(load.frames[slot]) * whole_x[slot])
  claim result.slant_x() == slots.sum(slot => @of(load.frames[slot]) * slanted_x[slot])
  claim -result.north == slots.sum(slot => @of(load.frames[slot]) * whole_y[slot])
  claim result.slant_y() == slots.sum(slot => @of(load.frames[slot]) * slanted_y[slot])

  Pull {
    north: @excess(load, 0),
    north_east: @excess(load, 1),
    east: @excess(load, 2),
    south_east: @excess(load, 3),
  }
}

fn Weights.excess(self, load: Load, slot: Slot) -> Excess {
  @of(load.frames[slot]) - @of(load.frames[opposite(slot)])
}

// Each slot's direction is a whole part plus a slanted part, which counts for √½.
const whole_x = [0, 0, 1, 0, 0, 0, -1, 0]
const slanted_x = [0, 1, 0, 1, 0, -1, 0, -1]
const whole_y = [-1, 0, 0, 0, 1, 0, 0, 0]
const slanted_y = [0, -1, 0, 1, 0, 1, 0, -1]

fn Pull.slant_x(self) -> Int { @north_east + @south_east }
fn Pull.slant_y(self) -> Int { @south_east - @north_east }

// Whether `whole + slanted * √½` is exactly zero.
spec fn cancels(whole: Int, slanted: Int) -> Bool {
  whole * slanted <= 0 and 2 * whole * whole == slanted * slanted
}

pub fn Pull.is_balanced(self) -> Bool {
  // A drum counts as balanced just when nothing at all pulls it sideways. Since √2 is irrational,
  // the slanted frames can never quite make up for the others.
  claim result == (cancels(@east, @slant_x()) and cancels(-@north, @slant_y()))

  @north == 0 and @north_east == 0 and @east == 0 and @south_east == 0
}

// How far the frame in this slot outweighs the one across from it.
pub fn Pull.toward(self, slot: Slot) -> Int {
  excess = [@north, @north_east, @east, @south_east][slot % 4]
  if slot < 4 { excess } else { -excess }
}

// One kilogram too many in one slot gives a vector of length 1.
pub fn Pull.vector(self) -> Vector {
  slant = (0.5).sqrt()
  Vector { x: F64(@east) + F64(@slant_x()) * slant, y: F64(-@north) + F64(@slant_y()) * slant }
}

pub proof fn balance_is_matching_opposites(weights: Weights, load: Load) {
  claim weights.pull(load).is_balanced() == every slot: Slot {
    weights.of(load.frames[slot]) == weights.of(load.frames[opposite(slot)])
  }
}

pub proof fn balance_depends_on_pairs(weights: Weights, one: Load, other: Load) {
  require pair_alike(one, other)
  claim weights.pull(one).is_balanced() == weights.pull(other).is_balanced()

  // If either load balances, so does the other.
  if weights.pull(one).is_balanced() { same_pairs_balance(weights, one, other) }
  if weights.pull(other).is_balanced() { same_pairs_balance(weights, other, one) }
}

proof fn same_pairs_balance(weights: Weights, balanced: Load, load: Load) {
  require pair_alike(balanced, load), weights.pull(balanced).is_balanced()
  claim weights.pull(load).is_balanced()

  prove every slot: Slot {
    weights.of(load.frames[slot]) == weights.of(load.frames[opposite(slot)])
  } by {
    was_in = balanced.slot_of(load.frames[slot])
    prove balanced.frames[opposite(was_in)] == load.frames[opposite(slot)]
  }
}
