import test_tabs { css, wait }
import ./player {
  advice_of, answer_of, arrows_on, chosen_count, expect_no_undo, frame, frame_colored_at, letters,
  listed, open_again, open_deal, read_loop, swap, tally_of, trial, undo,
}

with test_tabs

test "Undo and U each take back one swap, and do nothing when there's none" {
  tab = open_deal("chestnut", 7)
  expect_no_undo(tab)
  swap(tab, "A", "B")
  tab.drag(frame("C"), frame("H"))
  expect letters(tab) == "BAHDEFGC"
  expect undo(tab) == "BACDEFGH"
  tab.press("u")
  expect letters(tab) == "ABCDEFGH" and tab.is_focused("Undo")
  tab.click(frame("A"))
  expect_no_undo(tab)
}

test "going back to a load that was read brings back its advice and its arrows, for free" {
  tab = open_deal("chestnut", 7)
  trial(tab)
  read_loop(tab, 1)
  swap(tab, "A", "B")
  expect advice_of(tab)[0] == "This load hasn't been tried"
  expect undo(tab) == "ABCDEFGH"
  expect advice_of(tab)[0] == "4.43 kg toward H, leaning to G" and arrows_on(tab) == [:b, :g, :h]
  expect tally_of(tab) == "1 trial + 1 hint · par 3"
}

test "\"Load it\" is one move, and its answer doesn't come back to the drum" {
  tab = open_deal("chestnut", 7)
  trial(tab)
  for target in ["Ask the beekeeper", "Load it"] { tab.click(target) }
  expect letters(tab) == "ABCDFGHE"
  expect undo(tab) == "ABCDEFGH"
  expect listed(tab) == ["Try ABCDFGHE next."] and answer_of(tab) == ""
}

test "\"Load again\" is one move, and Undo isn't one" {
  tab = open_deal("clover", 7)
  trial(tab)
  swap(tab, "A", "B")
  swap(tab, "C", "D")
  tab.click("Load trial 1 again")
  expect undo(tab) == "BADCEFGH"
  swap(tab, "G", "H")
  expect undo(tab) == "BADCEFGH"
  expect undo(tab) == "BACDEFGH"
}

test "neither a note nor a pick is a move, and Undo keeps the note and puts the frame down" {
  tab = open_deal("clover", 7)
  swap(tab, "A", "B")
  for target in ["D weighs 3 kg", frame("C"), frame("C"), frame("E")] { tab.click(target) }
  expect chosen_count(tab) == 1
  tab.press("shift+u")
  expect letters(tab) == "ABCDEFGH" and chosen_count(tab) == 0
  expect tab.attribute("D weighs 3 kg", "aria-pressed") == "true"
  expect_no_undo(tab)
}

test "moves survive a reload, are shared by every tab, and go with a new deal" {
  tab = open_deal("linden", 7)
  swap(tab, "A", "B")
  swap(tab, "C", "D")
  tab.reload()
  expect undo(tab) == "BACDEFGH"
  other = open_again()
  expect undo(other) == "ABCDEFGH" and letters(tab) == "ABCDEFGH"
  swap(tab, "E", "F")
  tab.click("Lavender, best 0 of 3 jars")
  for either in [tab, other] { expect_no_undo(either) }
}

test "Undo takes back 50 of 51 swaps" {
  set_time_limit(120s)
  tab = open_deal("clover", 7)
  for _ in 0..51 {
    for key in ["a", "b"] { tab.press(key) }
  }

  for _ in 0..50 {
    expect not tab.is_disabled("Undo")
    tab.press("u")
  }

  expect_no_undo(tab)
  expect letters(tab) == "BACDEFGH"
}

test "Undo takes back no trial and no hint that came after the move" {
  tab = open_deal("chestnut", 7)
  swap(tab, "A", "B")
  trial(tab)
  read_loop(tab, 1)
  tab.click("Ask the beekeeper")
  answer = answer_of(tab)
  expect undo(tab) == "ABCDEFGH"
  expect tab.texts(css(".log strong")) == ["1 3.71 kg toward H, leaning to G"]
  expect tally_of(tab) == "1 trial + 2 hints · par 3"
  expect listed(tab) == [answer] and answer_of(tab) == ""
}

test "Undo is dimmed until a spin has stopped" {
  tab = open_deal("clover", 7)
  swap(tab, "A", "B")
  tab.click("Trial spin")
  expect_no_undo(tab)
  wait(3.5s)
  expect undo(tab) == "ABCDEFGH" and tally_of(tab) == "1 trial · par 2"
}

test "Undo can't stop a full-speed run, or reopen a deal that has ended" {
  (other, ending) = each(("H", "A golden run!"), ("A", "It walked off!"))
  tab = open_deal("clover", 7)
  trial(tab)
  swap(tab, "F", other)
  tab.click("Full speed")
  expect_no_undo(tab)
  wait(8s)
  expect_no_undo(tab)
  expect advice_of(tab)[0] == ending
}

test "U in the middle of a drag puts that frame down, and swaps nothing" {
  tab = open_deal("clover", 7)
  swap(tab, "G", "H")
  tab.hover(frame("A"))
  tab.pointer_down()
  tab.point_at(frame("C"), 40.0, 40.0)
  tab.press("u")
  tab.pointer_up()
  expect letters(tab) == "ABCDEFGH" and chosen_count(tab) == 0
}

test "U does nothing with Ctrl, Alt or Meta, or behind a question" {
  tab = open_deal("clover", 7)
  trial(tab)
  swap(tab, "A", "E")
  for key in ["ctrl+u", "alt+u", "meta+u"] { tab.press(key) }
  tab.click("Full speed")
  tab.press("u")
  tab.click("Keep testing")
  expect letters(tab) == "EBCDAFGH"
}

test "the frames glide back" {
  tab = open_deal("clover", 7)
  swap(tab, "A", "E")
  wait(1s)
  tab.set_frame_rate(60)
  wait(250ms)
  tab.press("u")

  // A's red tag passes over the chart on its way to the top.
  wait(70ms)
  heights = List.filled_by(41, i => F64(i * 10 - 200))
  expect heights.any(y => frame_colored_at(tab, -27.0, y) == :a)
  wait(1s)
  expect frame_colored_at(tab, -27.0, -345.0) == :a
}

test "on a phone, Undo is in view by the drum, and clear of the frames and of full speed" {
  (width, height) = each((390, 844), (320, 568), (640, 360), (844, 390))
  tab = open_deal("wildflower", 0)
  tab.resize(width, height)
  (stage, button) = (tab.bounding_box(css("canvas")), tab.bounding_box("Undo"))
  expect 0.0 <= stage.y <= button.y and stage.y + stage.height <= F64(height)
  expect button.x >= 0.0 and min(button.width, button.height) >= 44.0
  expect button.x + button.width <= tab.bounding_box(frame("H")).x
  expect button.y + button.height <= tab.bounding_box(frame("G")).y

  // The whole drum is between the two buttons, either down the screen or across it.
  run = tab.bounding_box("Full speed")
  expect run.y >= stage.y + stage.height or run.x >= stage.x + stage.width
}
