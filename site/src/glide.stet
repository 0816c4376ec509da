// Frames slide to their slots, so that the eye can follow a swap.
import ./drum { Frame, Load }
import ./layout
import ./vector { Vector }

const quickness = 13.0

pub type Glide { positions: List<Vector> }
  claim @positions.size == Frame.all.size

pub fn Glide.new(load: Load) -> Glide {
  Glide { positions: Frame.all.map(frame => layout.slot_center(load.slot_of(frame))) }
}

pub fn Glide.position(self, frame: Frame) -> Vector { @positions[Int(frame)] }
pub fn Glide.hold(edit self, frame: Frame, position: Vector) { @positions[Int(frame)] = position }

pub fn Glide.advance(edit self, load: Load, seconds: F64) {
  for frame in Frame.all {
    home = layout.slot_center(load.slot_of(frame))
    gap = (@position(frame) - home) * (-quickness * seconds).exp()
    @hold(frame, if gap.length() < 0.5 { home } else { home + gap })
  }
}

test "swapped frames are on their way after a moment, and at rest within a second" {
  var load = Load.alphabetical()
  var glide = Glide(load)
  load.swap(0, 4)
  glide.advance(load, 0.05)
  expect glide.position(:a).y.abs() < 100.0
  glide.advance(load, 0.9)
  expect glide == Glide(load)
}
