// Paints a scene, from the floor up.
import browser
import ../scene { Scene, ShownFrame }
import ../vector { Vector }
import ./bees
import ./camera { Camera }
import ./chart
import ./floor
import ./frames
import ./honey
import ./machine
import ./shapes { Pen, origin, placed }
import ./tracks

// All that decides how the canvas looks. `size` is the canvas's, in its own pixels, and
// `letter_size` is for the chart.
pub data Picture { scene: Scene, size: Vector, letter_size: Int }

// `spare` and `floor_copied_for` are for the copy that floor.stet keeps.
pub fn paint(pen: Pen, picture: Picture, spare: OffscreenCanvas, edit floor_copied_for: Camera?) {
  scene = picture.scene
  camera = Camera(scene, picture.size)
  floor.paint(pen, camera, spare, edit floor_copied_for)
  camera.aim(pen)
  if scene.spin is some(spin) {
    tracks.paint(pen, spin)
    honey.paint_rays(pen, spin)
  }

  pose = scene.pose
  placed(
    pen,
    pose.stand + pose.sway,
    pose.twist,
    () => paint_extractor(pen, scene, picture.letter_size),
  )
}

fn paint_extractor(pen: Pen, scene: Scene, letter_size: Int) {
  drained = scene.spin?.drained() else 0.0
  machine.paint_shadow(pen)
  honey.paint_pail(pen, drained)
  machine.paint_drum(pen)
  honey.paint_pool(pen, drained)
  placed(pen, origin, scene.pose.turns, () => machine.paint_basket(pen))
  chart.paint(pen, scene.chart, letter_size)
  honey.paint_seal(
    pen,
    drained,
    scene.frames.sum(shown => shown.weight.map(weight => Int(weight)) else 0),
  )
  for shown in scene.frames.sorted_by(shown => Int(shown.stance)) {
    turned = ShownFrame { ..shown, position: shown.position.turned(scene.pose.turns) }
    frames.paint(pen, turned, scene.spin)
  }

  machine.paint_blur(pen, scene.pose)
  if scene.spin is some(spin) {
    honey.paint_spray(pen, spin, scene.pose)
    bees.paint(pen, spin)
  }
}
