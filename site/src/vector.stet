import math { tau }

// A point or a direction on the floor, seen from above, with y pointing down the screen.
pub data Vector { x: F64 = 0.0, y: F64 = 0.0 }
pub Vector is vector

// Angles are in turns, clockwise from the top, so that slot 2 of 8 is at 0.25.
pub fn Vector.toward(turns: F64) -> Vector {
  Vector { x: (turns * tau).sin(), y: -(turns * tau).cos() }
}

pub fn Vector.turns(self) -> F64 { (@x.atan2(-@y) / tau).floor_mod(1.0) }
pub fn Vector.length(self) -> F64 { @x.hypot(@y) }

pub fn Vector.turned(self, turns: F64) -> Vector {
  (sine, cosine) = ((turns * tau).sin(), (turns * tau).cos())
  Vector { x: @x * cosine - @y * sine, y: @x * sine + @y * cosine }
}

expect (Vector.toward(0.25) - Vector { x: 1.0 }).length() < 0.000001
expect Vector { x: -2.0, y: -2.0 }.turns().is_near(0.875, 0.000001)
