// A loop's tugs of war, drawn as arrows.
import ./drum { Frame, opposite, slot_count }
import ./game { Trial }
import ./layout { slot_turns }
import ./vector { Vector }

// Both ends are in kilograms of pull.
pub data Arrow { heavier: Frame, from: Vector, to: Vector }

// There's one for each unequal pair. They run tip to tail, from the center to the loop's tip.
pub fn arrows_for(trial: Trial) -> List<Arrow> {
  var arrows = List<Arrow>(), from = Vector {}
  for slot in 0..slot_count / 2 {
    excess = trial.pull.toward(slot)
    if excess == 0 { continue }
    heavier = trial.load.frames[if excess > 0 { slot } else { opposite(slot) }]
    to = from + Vector.toward(slot_turns(slot)) * F64(excess)
    arrows.push(Arrow { heavier, from, to })
    from = to
  }

  arrows
}

// The corners of the arrow's shape, where a kilogram is `scale` long and the shaft is `width` wide.
pub fn Arrow.outline(self, scale: F64, width: F64) -> List<Vector> {
  (tail, tip) = (@from * scale, @to * scale)
  along = Vector.toward((tip - tail).turns())
  across = along.turned(0.25) * width

  // Even the shortest arrow keeps some of its shaft.
  neck = tip - along * min(2.6 * width, 0.65 * (tip - tail).length())
  left = [tail - across * 0.5, neck - across * 0.5, neck - across * 1.4]
  right = [neck + across * 1.4, neck + across * 0.5, tail + across * 0.5]
  left + [tip] + right
}
