// The canvas, the buttons that lie over it, and the loop that keeps it painted.
import browser
import icons { Icon }
import ./glide { Glide }
import ./hand
import ./lettering
import ./paint/floor { Floor }
import ./paint/picture
import ./play
import ./scene { Scene }
import ./slots { SlotButtons }
import ./spin_clock
import ./vector { Vector }

// When the browser's graphics restart, it gives each canvas back blank, in its own time.
var is_wiped = false

pub view Stage() {
  <div class="stage">
    <canvas
      role="img"
      aria-label="The extractor, seen from above"
      on.mount={await keep_painted(element)}
    ></canvas>
    <SlotButtons/>
    <UndoButton/>
  </div>
}

// This stays focusable when the moves run out, so that the keyboard doesn't lose its place.
view UndoButton() {
  <button
    class="undo"
    aria-keyshortcuts="U"
    aria-disabled={not play.can_undo}
    on.click={play.undo()}
  >
    <Icon name={icons.undo_2}/>
    "Undo"
  </button>
}

fn current_scene(glide: Glide) -> Scene {
  is_calm = Window.matches_media("(prefers-reduced-motion: reduce)")
  Scene(play.current, spin_clock.seconds, glide, hand.lifted, hand.target, is_calm)
}

fn keep_painted(canvas: HTMLCanvasElement) {
  pen = canvas.get_context("2d") else return
  spare = OffscreenCanvas(1, 1)
  canvas.on_contextrestored(_ => @is_wiped = true)
  spare.on_contextrestored(_ => @is_wiped = true)

  var glide = Glide(play.game.load)
  var boards = Floor(spare)
  var painted: (Scene, Vector, Int)? = none
  var last_frame = await Window.next_frame()
  loop {
    if @is_wiped {
      boards = Floor(spare)
      painted = none
      @is_wiped = false
    }

    (shown, size) = (current_scene(glide), fit_to_screen(canvas))
    letter_size = lettering.size_for(min(canvas.client_width, canvas.client_height))
    if painted != (shown, size, letter_size) {
      picture.paint(pen, shown, size, letter_size, edit boards)
    }

    painted = (shown, size, letter_size)

    now = await Window.next_frame()
    glide.advance(play.game.load, (now - last_frame) / 1000.0)
    last_frame = now
    if hand.grip is some(grip) and grip.position is some(position) {
      glide.hold(play.game.load.frames[grip.slot], position)
    }
  }
}

// Gives the canvas a pixel for each of the screen's, and returns its size.
fn fit_to_screen(canvas: HTMLCanvasElement) -> Vector {
  sharpness = min(window.device_pixel_ratio, 2.0)
  width = (F64(canvas.client_width) * sharpness).to_int_clamped(1, 8192)
  height = (F64(canvas.client_height) * sharpness).to_int_clamped(1, 8192)
  if canvas.width != width or canvas.height != height {
    canvas.width = width
    canvas.height = height
  }

  Vector { x: F64(width), y: F64(height) }
}
