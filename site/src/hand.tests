import random { Rng }
import test_tabs { BrowserTab, TestColor, css, open_tab, wait }
import ./drum { Frame, Load }
import ./player { chosen_count, color_at, frame, frame_colored_at, letters, open_deal, swap }

with test_tabs

test "choosing two frames swaps them, on the canvas too" {
  tab = open_tab("/")
  swap(tab, "A", "C")
  expect letters(tab) == "CBADEFGH" and chosen_count(tab) == 0
  wait(1s)

  // These are beside the letters, on C's green tag and on A's red one.
  expect color_at(tab, -27.0, -345.0) == TestColor { r: 0x5c, g: 0x7a, b: 0x1c, a: 255 }
  expect color_at(tab, 318.0, 0.0) == TestColor { r: 0xbf, g: 0x3b, b: 0x2f, a: 255 }
}

test "choosing a frame twice puts it back" {
  tab = open_tab("/")
  tab.click(frame("B"))
  expect chosen_count(tab) == 1
  tab.click(frame("B"))
  expect letters(tab) == "ABCDEFGH" and chosen_count(tab) == 0
}

test "dragging one frame onto another swaps them, whatever was chosen before" {
  tab = open_tab("/")
  tab.click(frame("H"))
  tab.drag(frame("B"), frame("E"))
  expect letters(tab) == "AECDBFGH" and chosen_count(tab) == 0
  swap(tab, "A", "H")
  expect letters(tab) == "HECDBFGA"
}

test "a frame that's dropped on the chart goes home" {
  tab = open_tab("/")
  tab.drag(frame("B"), css(".slots"))
  expect letters(tab) == "ABCDEFGH" and chosen_count(tab) == 0
}

test "a touch that's interrupted swaps nothing, and a second finger is ignored" {
  tab = open_tab("/")
  tab.finger_down(frame("A"), 70.0, 70.0)
  tab.finger_move(frame("C"), 70.0, 70.0)
  tab.cancel_touch()
  expect letters(tab) == "ABCDEFGH"

  tab.finger_down(frame("A"), 70.0, 70.0)
  tab.finger_move(frame("C"), 70.0, 70.0)
  tab.finger_down(frame("G"), 70.0, 70.0, finger: 2)
  tab.finger_move(frame("F"), 70.0, 70.0, finger: 2)
  tab.finger_up(finger: 2)
  tab.finger_up()
  expect letters(tab) == "CBADEFGH"
}

test "the keyboard can swap, even straight after a drag" {
  tab = open_tab("/")
  tab.drag(frame("A"), frame("B"))
  tab.press_in(frame("G"), "enter")
  tab.press_in(frame("H"), "space")
  expect letters(tab) == "BACDEFHG"
}

test "a frame that was chosen is put back for a new deal" {
  tab = open_tab("/")
  tab.click(frame("B"))
  tab.click("Linden, best 0 of 3 jars")
  expect chosen_count(tab) == 0
}

test "a frame stays chosen while a note is made" {
  tab = open_tab("/")
  tab.click(frame("B"))
  tab.click("A weighs 3 kg")
  tab.click(frame("C"))
  expect letters(tab) == "ACBDEFGH"
}

test "Escape or a spin in the middle of a drag swaps nothing" {
  tab = open_deal("clover", 7)
  tab.hover(frame("A"))
  tab.pointer_down()
  tab.point_at(frame("C"), 40.0, 40.0)
  tab.press(each("escape", "s"))
  wait(3.5s)
  tab.pointer_up()
  expect letters(tab) == "ABCDEFGH" and chosen_count(tab) == 0
  swap(tab, "G", "H")
  expect letters(tab) == "ABCDEFHG"
}

test "a frame lands where it's let go, though the page scrolled in mid-drag" {
  tab = open_deal("chestnut", 7)
  tab.resize(700, 900)
  top = tab.bounding_box(frame("A"))
  middle = top.width / 2.0
  tab.point_at(frame("A"), middle, middle)
  tab.pointer_down()
  tab.point_at(frame("A"), middle + 20.0, middle)
  tab.scroll_by(frame("A"), 0.0, 240.0)
  expect tab.bounding_box(frame("A")).y < top.y - 80.0

  tab.point_at(frame("C"), middle, middle)
  tab.pointer_up()
  expect letters(tab) == "CBADEFGH"
  tab.click("Undo")
  expect letters(tab) == "ABCDEFGH"
}

const windows = [(700, 900), (390, 700), (900, 600)]

fn shift_page(tab: BrowserTab, edit rng: Rng) {
  if rng.below(4) == 0 {
    (width, height) = windows[rng.below(windows.size)]
    tab.resize(width, height)
  } else {
    tab.scroll_by(css(".slots"), 0.0, F64(rng.below(400) - 200))
  }
}

// `spot` is where to point, as a share of the button's width and height.
fn point_in(tab: BrowserTab, shown: Frame, spot: Vector) {
  button = tab.bounding_box(frame(shown.letter))
  tab.point_at(frame(shown.letter), spot.x * button.width, spot.y * button.height)
}

test "a dragged frame stays under the pointer and lands there, however the page shifts" {
  set_time_limit(120s)
  var rng = random.new(each(1, 2, 3))
  var load = Load.alphabetical()
  tab = open_deal("chestnut", 7)
  tab.resize(700, 900)
  for _ in 0..5 {
    from = rng.below(8)
    held = load.frames[from]
    spot = Vector { x: 0.25 + rng.float() / 2.0, y: 0.25 + rng.float() / 2.0 }
    point_in(tab, held, spot)
    tab.pointer_down()
    var to = from
    for _ in 0..3 {
      shift_page(tab, edit rng)
      to = (from + 1 + rng.below(7)) % 8
      point_in(tab, load.frames[to], spot)
      wait(400ms)

      // It's held by the same spot, so it covers that slot. This is beside the letter on its tag.
      center = layout.slot_center(to)
      expect frame_colored_at(tab, center.x - 27.0, center.y) == held
    }

    tab.pointer_up()
    load.swap(from, to)
    expect letters(tab) == load.letters()
  }
}

test "a frame lands under the pointer even if that hasn't moved since the page scrolled" {
  tab = open_deal("chestnut", 7)
  tab.resize(700, 900)
  middle = tab.bounding_box(frame("A")).width / 2.0
  tab.point_at(frame("A"), middle, middle)
  tab.pointer_down()

  // The drum sticks at the top of the window, which brings C up to here.
  tab.point_at(frame("C"), middle, middle - tab.bounding_box(css("canvas")).y)
  tab.focus("H weighs 4 kg")
  expect tab.bounding_box(css("canvas")).y == 0.0
  tab.pointer_up()
  expect letters(tab) == "CBADEFGH"
}
