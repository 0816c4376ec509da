// Paints a scene, from the floor up.
import browser
import ../layout { scene_size }
import ../scene { Scene }
import ../vector { Vector }
import ./chart
import ./floor
import ./frames
import ./machine
import ./shapes { Pen }

// `size` is the canvas's, in its own pixels.
pub fn paint(pen: Pen, scene: Scene, size: Vector) {
  scale = min(size.x, size.y) / scene_size
  pen.set_transform(scale, 0, 0, scale, size.x / 2.0, size.y / 2.0)
  pen.line_cap = :round
  pen.line_join = :round
  floor.paint(pen, size / (2.0 * scale))
  machine.paint_drum(pen)
  machine.paint_basket(pen)
  chart.paint(pen, scene.chart)
  for shown in scene.frames.sorted_by(shown => Int(shown.stance)) { frames.paint(pen, shown) }
}
