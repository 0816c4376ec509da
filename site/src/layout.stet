// Where things are in the picture. Its unit isn't a pixel, and its origin is the middle of the
// drum.
import ./drum { Slot, slot_count }
import ./vector { Vector }

// A square of this size always fits on the canvas.
pub const scene_size = 1020.0

pub const rim_radius = 468.0
pub const wall_radius = 440.0
pub const slot_radius = 345.0
pub const chart_radius = 246.0

pub const frame_width = 172.0
pub const frame_depth = 124.0

pub fn slot_turns(slot: Int) -> F64 { F64(slot) / F64(slot_count) }
pub fn slot_center(slot: Slot) -> Vector { Vector.toward(slot_turns(slot)) * slot_radius }
