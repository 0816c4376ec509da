// The shape of the loop that a trial draws.
import math { pi }
import ./vector { Vector }

const steps = 60

// How much of a turn the loop covers at the hub.
const spread = 0.21

// A petal that leaves the hub, reaches `tip` halfway round, and comes back.
pub fn loop_to(tip: Vector) -> List<Vector> {
  List.filled_by(steps + 1, step => {
    part = F64(step) / F64(steps)
    tip.turned((part - 0.5) * spread) * (part * pi).sin()
  })
}

test "a loop closes at the hub, and is farthest from it at its tip" {
  tip = Vector { x: 3.0, y: -4.0 }
  points = loop_to(tip)
  expect points[0].length() < 0.001 and points[steps].length() < 0.001
  expect (points[steps / 2] - tip).length() < 0.001
  expect points.all(point => point.length() < 5.001)
}
