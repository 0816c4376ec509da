// Where things are in the picture. Its unit isn't a pixel, and its origin is the middle of the
// drum.
import ./drum { Slot, slot_count }
import ./vector { Vector }

// A square of this size always fits on the canvas.
pub const scene_size = 1020.0

pub const rim_radius = 468.0
pub const wall_radius = 440.0
pub const slot_radius = 345.0
pub const chart_radius = 246.0

// The chart's outermost ring.
pub const ruled_radius = chart_radius - 22.0

pub const frame_width = 172.0
pub const frame_depth = 124.0

// The width of the round button over each slot.
pub const button_size = 210.0

pub fn slot_turns(slot: Int) -> F64 { F64(slot) / F64(slot_count) }
pub fn slot_center(slot: Slot) -> Vector { Vector.toward(slot_turns(slot)) * slot_radius }

// The slot that a frame would go in if it were dropped here.
pub fn slot_near(point: Vector) -> Slot? {
  if not (chart_radius * 0.7 <= point.length() <= rim_radius * 1.15) { return none }
  (point.turns() * F64(slot_count)).round().to_int_clamped(0, slot_count) % slot_count
}

expect slot_near(Vector { x: -20.0, y: -300.0 }) == 0
expect slot_near(Vector { x: -250.0, y: 250.0 }) == 5
expect slot_near(Vector { x: 30.0 }) is none and slot_near(Vector { x: 700.0 }) is none
