// Paints a scene, from the floor up.
import browser
import ../layout { scene_size }
import ../scene { Scene, ShownFrame }
import ../vector { Vector }
import ./chart
import ./floor
import ./frames
import ./machine
import ./shapes { Pen, origin, placed }
import ./tracks

// `size` is the canvas's, in its own pixels.
pub fn paint(pen: Pen, scene: Scene, size: Vector) {
  // The view pulls back and follows an extractor that's walking off.
  walked = scene.spin?.walked() else 0.0
  scale = min(size.x, size.y) / scene_size * (1.0 - 0.3 * walked)
  focus = scene.pose.stand * (0.65 * walked)
  middle = size / 2.0 - focus * scale
  pen.set_transform(scale, 0, 0, scale, middle.x, middle.y)
  pen.line_cap = :round
  pen.line_join = :round

  floor.paint(pen, size / (2.0 * scale) + Vector { x: focus.x.abs(), y: focus.y.abs() })
  if scene.spin is some(spin) { tracks.paint(pen, spin) }
  pose = scene.pose
  placed(pen, pose.stand + pose.sway, pose.twist, () => paint_extractor(pen, scene))
}

fn paint_extractor(pen: Pen, scene: Scene) {
  machine.paint_drum(pen)
  placed(pen, origin, scene.pose.turns, () => machine.paint_basket(pen))
  chart.paint(pen, scene.chart)
  for shown in scene.frames.sorted_by(shown => Int(shown.stance)) {
    turned = ShownFrame { ..shown, position: shown.position.turned(scene.pose.turns) }
    frames.paint(pen, turned, scene.spin)
  }

  machine.paint_blur(pen, scene.pose)
}
