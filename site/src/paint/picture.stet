// Paints a scene, from the floor up.
import browser
import ../layout { scene_size }
import ../scene { Scene, ShownFrame }
import ../vector { Vector }
import ./bees
import ./chart
import ./floor
import ./frames
import ./honey
import ./machine
import ./shapes { Pen, origin, placed }
import ./tracks

// `size` is the canvas's, in its own pixels.
pub fn paint(pen: Pen, scene: Scene, size: Vector) {
  // The view pulls back and follows an extractor that's walking off.
  walked = scene.spin?.walked() else 0.0
  scale = min(size.x, size.y) / scene_size * (1.0 - 0.3 * walked)
  focus = scene.pose.stand * (0.65 * walked)
  middle = size / 2.0 - focus * scale
  pen.set_transform(scale, 0, 0, scale, middle.x, middle.y)
  pen.line_cap = :round
  pen.line_join = :round

  floor.paint(pen, size / (2.0 * scale) + Vector { x: focus.x.abs(), y: focus.y.abs() })
  if scene.spin is some(spin) {
    tracks.paint(pen, spin)
    honey.paint_rays(pen, spin)
  }

  pose = scene.pose
  placed(pen, pose.stand + pose.sway, pose.twist, () => paint_extractor(pen, scene))
}

fn paint_extractor(pen: Pen, scene: Scene) {
  drained = scene.spin?.drained() else 0.0
  machine.paint_shadow(pen)
  honey.paint_pail(pen, drained)
  machine.paint_drum(pen)
  honey.paint_pool(pen, drained)
  placed(pen, origin, scene.pose.turns, () => machine.paint_basket(pen))
  chart.paint(pen, scene.chart)
  honey.paint_seal(
    pen,
    drained,
    scene.frames.sum(shown => shown.weight.map(weight => Int(weight)) else 0),
  )
  for shown in scene.frames.sorted_by(shown => Int(shown.stance)) {
    turned = ShownFrame { ..shown, position: shown.position.turned(scene.pose.turns) }
    frames.paint(pen, turned, scene.spin)
  }

  machine.paint_blur(pen, scene.pose)
  if scene.spin is some(spin) {
    honey.paint_spray(pen, spin, scene.pose)
    bees.paint(pen, spin)
  }
}
