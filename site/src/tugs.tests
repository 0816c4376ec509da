import ./drum { Load }
import ./samples { every_pull }

fn is_at(point: Vector, other: Vector) -> Bool { (point - other).length() < 0.000001 }

test "for every pull, each unequal pair pulls toward its heavier frame, from the center to the tip" {
  load = Load.alphabetical().swapped(0, 5).swapped(1, 3).swapped(2, 7)
  for pull in every_pull() {
    excesses = [pull.north, pull.north_east, pull.east, pull.south_east]
    arrows = arrows_for(Trial { load, pull })
    expect arrows.size == excesses.count(excess => excess != 0)

    var reached = Vector {}
    for arrow in arrows {
      slot = load.slot_of(arrow.heavier)
      expect pull.toward(slot) > 0 and is_at(arrow.from, reached)
      reached += Vector.toward(F64(slot) / 8.0) * F64(pull.toward(slot))
      expect is_at(arrow.to, reached)
    }

    expect is_at(reached, pull.vector())
  }
}
