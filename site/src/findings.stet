// What the trials show: each pull in words, and how frames compare. None of it looks at the hidden
// weights.
import ./drum { Frame, Load, Slot, opposite, slot_count }
import ./game { Trial }
import ./pull { Pull, Weights }

// `first` weighs `difference` kilograms more than `second`, which may be zero or less.
pub data Comparison { first: Frame, second: Frame, difference: Int }

// If two trials differ by a single swap, the change in the pull weighs one frame against the other.
pub fn compare(before: Trial, after: Trial) -> Comparison? {
  // Whatever the weights are, if they gave these two pulls, the comparison is true of them.
  claim if result is some(found) {
    every weights: Weights {
      if weights.pull(before.load) == before.pull and weights.pull(after.load) == after.pull {
        weights.of(found.first) - weights.of(found.second) == found.difference
      }
    }
  }

  // Every single swap is noticed, and the frames that are compared are the two that moved.
  claim every from: Slot {
    every to: Slot {
      if is_swap(before.load, after.load, from, to) {
        result is some(found)
          and [found.first, found.second].has(before.load.frames[from])
          and [found.first, found.second].has(before.load.frames[to])
      }
    }
  }

  (from, to) = try single_swap(before.load, after.load)
  change = after.pull.toward(to) - before.pull.toward(to)

  // A swap straight across the drum counts at both ends of one tug of war.
  difference = if to == opposite(from) { change / 2 } else { change }
  Comparison { first: before.load.frames[from], second: before.load.frames[to], difference }
}

spec fn is_swap(before: Load, after: Load, from: Slot, to: Slot) -> Bool {
  from != to
    and after.frames[to] == before.frames[from]
    and after.frames[from] == before.frames[to]
    and every slot: Slot {
      slot == from or slot == to or after.frames[slot] == before.frames[slot]
    }
}

// The two slots whose swap turns one load into the other.
fn single_swap(before: Load, after: Load) -> (Slot, Slot)? {
  claim if result is some((from, to)) { is_swap(before, after, from, to) }
  claim if result is none {
    every from: Slot {
      every to: Slot { not is_swap(before, after, from, to) }
    }
  }

  prove every slot: Slot { before.slot_of(before.frames[slot]) == slot }
  moved = try Frame.all.first_where(frame => after.frames[before.slot_of(frame)] != frame)
  (from, to) = (before.slot_of(moved), after.slot_of(moved))
  if before.swapped(from, to) == after { (from, to) } else { none }
}

// Compares a trial with each one before it that's a single swap away, from the latest, and gives
// that one's place in the list too.
pub fn comparisons(trials: [Trial], index: Int) -> List<(Int, Comparison)> {
  claim every (earlier, found) in result {
    0 <= earlier < index and compare(trials[earlier], trials[index]) == found
  }

  // A trial that was spent on weighing two frames always gets its answer.
  claim every earlier in 0..index {
    if compare(trials[earlier], trials[index]) is some(found) { result.has((earlier, found)) }
  }

  // The latest comes first, and none is given twice.
  claim every i in 1..result.size { result[i - 1].0 > result[i].0 }

  var all = List<(Int, Comparison)>()
  for earlier in reverse 0..index {
    if compare(trials[earlier], trials[index]) is some(found) { all.push((earlier, found)) }
  }

  all
}

// A loop is four tugs of war, one for each opposite pair, clockwise from the top. They're what a
// reading shows.
pub fn tugs_of_war(trial: Trial) -> List<Comparison> {
  claim result.size == 4 and every slot in 0..4 {
    result[slot].first == trial.load.frames[slot]
      and result[slot].second == trial.load.frames[slot + 4]
  }

  // Whatever the weights are, if they gave this pull, each comparison is true of them.
  claim every weights: Weights {
    weights.pull(trial.load) != trial.pull or every tug in result {
      weights.of(tug.first) - weights.of(tug.second) == tug.difference
    }
  }

  List.filled_by(slot_count / 2, slot => {
    Comparison {
      first: trial.load.frames[slot],
      second: trial.load.frames[opposite(slot)],
      difference: trial.pull.toward(slot),
    }
  })
}

pub fn Comparison.sentence(self) -> Text {
  (first, second) = (@first.letter, @second.letter)
  if @difference == 0 { return "{first} and {second} weigh the same." }
  (heavier, lighter) = if @difference > 0 { (first, second) } else { (second, first) }
  "{heavier} is {@difference.abs()} kg heavier than {lighter}."
}

// How strongly the drum pulled and which way, as in "2.83 kg toward E".
pub fn describe(trial: Trial) -> Text {
  if trial.pull.is_balanced() { return "No wobble at all" }
  "{trial.pull.vector().length().to_fixed(2)} kg {direction(trial)}"
}

fn direction(trial: Trial) -> Text {
  place = trial.pull.vector().turns() * F64(slot_count)
  letter_at = trial.load.frames.map(frame => frame.letter)
  nearest = place.round().to_int_clamped(0, slot_count)
  offset = place - F64(nearest)
  near = letter_at[nearest % slot_count]
  far = letter_at[(nearest + if offset > 0.0 { 1 } else { -1 }).floor_mod(slot_count)]
  if offset.is_near(0.0, rounding) { return "toward {near}" }
  if offset.abs().is_near(0.5, rounding) {
    return "midway between {min(near, far)} and {max(near, far)}"
  }

  "toward {near}, leaning to {far}"
}

const rounding = 0.000001
