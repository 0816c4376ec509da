// The canvas, the buttons that lie over it, and the loop that keeps it painted.
import browser
import icons { Icon }
import ./glide { Glide }
import ./hand
import ./lettering
import ./paint/camera { Camera }
import ./paint/picture { Picture }
import ./play
import ./scene { Scene }
import ./slots { SlotButtons }
import ./spin_clock
import ./vector { Vector }

// All that's remembered so as not to paint it again: the picture that's on the page's canvas, and
// the camera whose floor is on the spare one. A graphics restart makes all of it untrue.
data Painted { picture: Picture? = none, floor: Camera? = none }

var painted = Painted {}

pub view Stage() {
  <div class="stage">
    <canvas
      role="img"
      aria-label="The extractor, seen from above"
      on.mount={await keep_painted(element)}
    ></canvas>
    <SlotButtons/>
    <UndoButton/>
  </div>
}

// This stays focusable when the moves run out, so that the keyboard doesn't lose its place.
view UndoButton() {
  <button
    class="undo"
    aria-keyshortcuts="U"
    aria-disabled={not play.can_undo}
    on.click={play.undo()}
  >
    <Icon name={icons.undo_2}/>
    "Undo"
  </button>
}

fn keep_painted(canvas: HTMLCanvasElement) {
  pen = canvas.get_context("2d") else return
  spare = OffscreenCanvas(1, 1)

  // Both canvases start blank. When the browser's graphics restart, it gives each one back blank,
  // in its own time.
  forget_painting()
  canvas.on_contextrestored(_ => forget_painting())
  spare.on_contextrestored(_ => forget_painting())

  var glide = Glide(play.game.load)
  var last_frame = await Window.next_frame()
  loop {
    wanted = picture_for(canvas, glide)
    if @painted.picture != wanted {
      picture.paint(pen, wanted, spare, edit @painted.floor)
      @painted.picture = wanted
    }

    now = await Window.next_frame()
    glide.advance(play.game.load, (now - last_frame) / 1000.0)
    last_frame = now
    if hand.grip is some(grip) and grip.position is some(position) {
      glide.hold(play.game.load.frames[grip.slot], position)
    }
  }
}

fn forget_painting() { @painted = Painted {} }

fn picture_for(canvas: HTMLCanvasElement, glide: Glide) -> Picture {
  is_calm = Window.matches_media("(prefers-reduced-motion: reduce)")
  Picture {
    scene: Scene(play.current, spin_clock.seconds, glide, hand.lifted, hand.target, is_calm),
    size: fit_to_screen(canvas),
    letter_size: lettering.size_for(min(canvas.client_width, canvas.client_height)),
  }
}

// Gives the canvas a pixel for each of the screen's, and returns its size.
fn fit_to_screen(canvas: HTMLCanvasElement) -> Vector {
  sharpness = min(window.device_pixel_ratio, 2.0)
  width = (F64(canvas.client_width) * sharpness).to_int_clamped(1, 8192)
  height = (F64(canvas.client_height) * sharpness).to_int_clamped(1, 8192)
  if canvas.width != width or canvas.height != height {
    canvas.width = width
    canvas.height = height
  }

  Vector { x: F64(width), y: F64(height) }
}
