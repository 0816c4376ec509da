// The canvas, and the loop that keeps it painted.
import browser
import ./drum { Frame }
import ./layout
import ./paint/picture
import ./play
import ./scene { Chart, Scene, ShownFrame }
import ./vector { Vector }

pub view Stage() {
  <div class="stage">
    <canvas
      role="img"
      aria-label="The extractor, seen from above"
      on.mount={await keep_painted(element)}
    ></canvas>
  </div>
}

fn current_scene() -> Scene {
  load = play.game.load
  frames =
    Frame.all.map(frame => ShownFrame { frame, position: layout.slot_center(load.slot_of(frame)) })
  Scene { frames, chart: Chart { reach: play.game.batch.reach } }
}

fn keep_painted(canvas: HTMLCanvasElement) {
  pen = canvas.get_context("2d") else return
  var painted: (Scene, Vector)? = none
  loop {
    (scene, size) = (current_scene(), fit_to_screen(canvas))
    if painted != (scene, size) { picture.paint(pen, scene, size) }
    painted = (scene, size)
    _ = await Window.next_frame()
  }
}

// Gives the canvas a pixel for each of the screen's, and returns its size.
fn fit_to_screen(canvas: HTMLCanvasElement) -> Vector {
  sharpness = min(window.device_pixel_ratio, 2.0)
  width = (F64(canvas.client_width) * sharpness).to_int_clamped(1, 8192)
  height = (F64(canvas.client_height) * sharpness).to_int_clamped(1, 8192)
  if canvas.width != width or canvas.height != height {
    canvas.width = width
    canvas.height = height
  }

  Vector { x: F64(width), y: F64(height) }
}
