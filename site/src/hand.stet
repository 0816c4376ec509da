// The player's hand, which swaps two frames by choosing each in turn or by dragging one to the
// other.
import ./drum { Slot }
import ./layout
import ./play
import ./vector { Vector }

// A press becomes a drag once it has gone this many pixels.
const drag_threshold = 8.0

// `start` is in pixels on the screen. `spot`, where the frame is held, and `position` are in the
// picture's units, so they stay true if the page scrolls or changes size.
pub data Grip { pointer: Int, slot: Slot, start: Vector, spot: Vector, position: Vector? = none }

// The slot whose frame is waiting for a second one to swap with.
pub var chosen: Slot? = none
pub var grip: Grip? = none

// A browser follows a drag with a click, which mustn't choose the frame.
var has_dragged = false

pub live lifted: Slot? = if @grip is some(grip) and grip.position is not none {
  grip.slot
} else {
  @chosen
}

pub live target: Slot? = if @grip?.position is some(position) {
  layout.slot_near(position)
} else {
  none
}

// A hint changes the game, but not the drum.
task let_go_when_the_drum_changes {
  restart on play.can_move, play.game.batch, play.game.seed, play.game.load, play.game.trials

  let_go()
}

pub fn choose(slot: Slot) {
  if not play.can_move { return }
  first = @chosen
  let_go()
  if first is some(other) { play.swap(other, slot) } else { @chosen = slot }
}

pub fn let_go() {
  @chosen = none
  @grip = none
}

pub fn click(slot: Slot, event: PointerEvent) {
  is_by_keyboard = event.click_count == 0
  if is_by_keyboard or not @has_dragged { choose(slot) }
}

pub fn press(slot: Slot, event: PointerEvent) {
  is_second_finger = @grip is some(held) and held.pointer != event.id
  if not play.can_move or event.button != 0 or is_second_finger { return }
  @grip = Grip { pointer: event.id, slot, start: on_screen(event), spot: from_button(event) }
  @has_dragged = false
}

pub fn drag(event: PointerEvent) {
  held = @grip else return
  moved = on_screen(event) - held.start
  if held.pointer != event.id or (moved.length() < drag_threshold and not @has_dragged) { return }

  position = layout.slot_center(held.slot) + from_button(event) - held.spot
  @grip = Grip { ..held, position }
  @chosen = none
  @has_dragged = true
}

pub fn release(event: PointerEvent) {
  held = @grip else return
  if held.pointer != event.id { return }

  // The page may have scrolled since the pointer last moved.
  drag(event)
  if @target is some(slot) { play.swap(held.slot, slot) }
  @grip = none
}

fn on_screen(event: PointerEvent) -> Vector { Vector { x: event.client_x, y: event.client_y } }

// The event's element is a slot's button, whose size in the picture is known.
fn from_button(event: PointerEvent) -> Vector {
  Vector { x: event.x, y: event.y } * (layout.button_size / event.width)
}
