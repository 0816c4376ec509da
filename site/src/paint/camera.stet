// Which part of the floor the canvas shows.
import browser
import ../layout { scene_size }
import ../scene { Scene }
import ../vector { Vector }
import ./shapes { Pen }

// `size` is the canvas's, in its own pixels, and `focus` is the point that's in the middle of it.
pub data Camera { size: Vector, scale: F64, focus: Vector }

// The camera pulls back and follows an extractor that's walking off.
pub fn Camera.new(scene: Scene, size: Vector) -> Camera {
  walked = scene.spin?.walked() else 0.0
  scale = min(size.x, size.y) / scene_size * (1.0 - 0.3 * walked)
  Camera { size, scale, focus: scene.pose.stand * (0.65 * walked) }
}

// Sets the pen to draw in the picture's units.
pub fn Camera.aim(self, pen: Pen) {
  middle = @size / 2.0 - @focus * @scale
  pen.set_transform(@scale, 0, 0, @scale, middle.x, middle.y)
  pen.line_cap = :round
  pen.line_join = :round
}

// The bottom right corner of a box around the origin that holds all that can be seen.
pub fn Camera.corner(self) -> Vector {
  @size / (2.0 * @scale) + Vector { x: @focus.x.abs(), y: @focus.y.abs() }
}
