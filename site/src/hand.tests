import test_tabs { TestColor, css, open_tab, wait }
import ./player { chosen_count, color_at, frame, letters, open_deal, swap }

with test_tabs

test "choosing two frames swaps them, on the canvas too" {
  tab = open_tab("/")
  swap(tab, "A", "C")
  expect letters(tab) == "CBADEFGH" and chosen_count(tab) == 0
  wait(1s)

  // These are beside the letters, on C's green tag and on A's red one.
  expect color_at(tab, -27.0, -345.0) == TestColor { r: 0x5c, g: 0x7a, b: 0x1c, a: 255 }
  expect color_at(tab, 318.0, 0.0) == TestColor { r: 0xbf, g: 0x3b, b: 0x2f, a: 255 }
}

test "choosing a frame twice puts it back" {
  tab = open_tab("/")
  tab.click(frame("B"))
  expect chosen_count(tab) == 1
  tab.click(frame("B"))
  expect letters(tab) == "ABCDEFGH" and chosen_count(tab) == 0
}

test "dragging one frame onto another swaps them, whatever was chosen before" {
  tab = open_tab("/")
  tab.click(frame("H"))
  tab.drag(frame("B"), frame("E"))
  expect letters(tab) == "AECDBFGH" and chosen_count(tab) == 0
  swap(tab, "A", "H")
  expect letters(tab) == "HECDBFGA"
}

test "a frame that's dropped on the chart goes home" {
  tab = open_tab("/")
  tab.drag(frame("B"), css(".slots"))
  expect letters(tab) == "ABCDEFGH" and chosen_count(tab) == 0
}

test "a touch that's interrupted swaps nothing, and a second finger is ignored" {
  tab = open_tab("/")
  tab.finger_down(frame("A"), 70.0, 70.0)
  tab.finger_move(frame("C"), 70.0, 70.0)
  tab.cancel_touch()
  expect letters(tab) == "ABCDEFGH"

  tab.finger_down(frame("A"), 70.0, 70.0)
  tab.finger_move(frame("C"), 70.0, 70.0)
  tab.finger_down(frame("G"), 70.0, 70.0, finger: 2)
  tab.finger_move(frame("F"), 70.0, 70.0, finger: 2)
  tab.finger_up(finger: 2)
  tab.finger_up()
  expect letters(tab) == "CBADEFGH"
}

test "the keyboard can swap, even straight after a drag" {
  tab = open_tab("/")
  tab.drag(frame("A"), frame("B"))
  tab.press_in(frame("G"), "enter")
  tab.press_in(frame("H"), "space")
  expect letters(tab) == "BACDEFHG"
}

test "a frame that was chosen is put back for a new deal" {
  tab = open_tab("/")
  tab.click(frame("B"))
  tab.click("Linden, best 0 of 3 jars")
  expect chosen_count(tab) == 0
}

test "a frame stays chosen while a note is made" {
  tab = open_tab("/")
  tab.click(frame("B"))
  tab.click("A weighs 3 kg")
  tab.click(frame("C"))
  expect letters(tab) == "ACBDEFGH"
}

test "Escape or a spin in the middle of a drag swaps nothing" {
  tab = open_deal("clover", 7)
  tab.hover(frame("A"))
  tab.pointer_down()
  tab.point_at(frame("C"), 40.0, 40.0)
  tab.press(each("escape", "s"))
  wait(3.5s)
  tab.pointer_up()
  expect letters(tab) == "ABCDEFGH" and chosen_count(tab) == 0
  swap(tab, "G", "H")
  expect letters(tab) == "ABCDEFHG"
}

test "a frame lands where it's let go, though the page scrolled in mid-drag" {
  tab = open_deal("chestnut", 7)
  tab.resize(700, 900)
  top = tab.bounding_box(frame("A"))
  middle = top.width / 2.0
  tab.point_at(frame("A"), middle, middle)
  tab.pointer_down()
  tab.point_at(frame("A"), middle + 20.0, middle)
  tab.scroll_by(frame("A"), 0.0, 240.0)
  expect tab.bounding_box(frame("A")).y < top.y - 80.0

  tab.point_at(frame("C"), middle, middle)
  tab.pointer_up()
  expect letters(tab) == "CBADEFGH"
  tab.click("Undo")
  expect letters(tab) == "ABCDEFGH"
}
