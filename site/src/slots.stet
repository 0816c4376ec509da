// A clear button lies over each slot in the picture, for the pointer, the keyboard and screen
// readers.
import ./drum { Slot, slot_count }
import ./hand
import ./layout { button_size, scene_size }
import ./play

const places = [
  "top", "top right", "right", "bottom right", "bottom", "bottom left", "left", "top left",
]

pub view SlotButtons() {
  <div class="slots" role="group" aria-label="Frames. Choose two to swap them.">
    for slot in 0..slot_count { <SlotButton slot={slot}/> }
  </div>
}

// It has no context menu, since one that opened during a press would swallow the release.
view SlotButton(slot: Slot) {
  live frame = play.game.load.frames[slot]
  live weight = if play.game.revealed() is some(deal) {
    "{deal.weights.of(@frame)} kg, "
  } else {
    ""
  }

  live center = layout.slot_center(slot)

  <button
    class="plain slot"
    aria-label="{@frame.letter}, {@weight}{places[slot]}"
    aria-pressed={hand.chosen == slot}
    disabled={not play.can_move}
    style.left="{50.0 + percent(@center.x)}%"
    style.top="{50.0 + percent(@center.y)}%"
    style.width="{percent(button_size)}%"
    on.click={hand.click(slot, event)}
    on.pointerdown={hand.press(slot, event)}
    on.pointermove={hand.drag(event)}
    on.pointerup={hand.release(event)}
    on.contextmenu.prevent={}
    on.pointercancel={hand.let_go()}
  ></button>
}

fn percent(length: F64) -> F64 { (100.0 * length / scene_size).round_to(2) }
