// Paints a scene, from the floor up.
import browser
import ../layout { scene_size }
import ../scene { Scene, ShownFrame }
import ../vector { Vector }
import ./chart
import ./floor
import ./frames
import ./machine
import ./shapes { Pen, origin, placed }

// `size` is the canvas's, in its own pixels.
pub fn paint(pen: Pen, scene: Scene, size: Vector) {
  scale = min(size.x, size.y) / scene_size
  pen.set_transform(scale, 0, 0, scale, size.x / 2.0, size.y / 2.0)
  pen.line_cap = :round
  pen.line_join = :round
  floor.paint(pen, size / (2.0 * scale))
  placed(pen, scene.pose.offset, 0.0, () => paint_extractor(pen, scene))
}

fn paint_extractor(pen: Pen, scene: Scene) {
  machine.paint_drum(pen)
  placed(pen, origin, scene.pose.turns, () => machine.paint_basket(pen))
  chart.paint(pen, scene.chart)
  for shown in scene.frames.sorted_by(shown => Int(shown.stance)) {
    frames.paint(pen, ShownFrame { ..shown, position: shown.position.turned(scene.pose.turns) })
  }

  machine.paint_blur(pen, scene.pose)
}
