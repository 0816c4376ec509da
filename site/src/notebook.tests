import test_tabs { BrowserTab, css, wait }
import ./player { advice_of, color_at, confirm_rub_out, open_deal, swap, trial }

with test_tabs

fn verdicts(tab: BrowserTab) -> List<Text> { tab.texts(css(".verdict")) }

test "the log says which trials the notes fit" {
  tab = open_deal("clover", 7)
  trial(tab)
  expect verdicts(tab).is_empty()
  tab.click("D weighs 3 kg")
  expect verdicts(tab) == ["Your notes don't fit"]
  tab.click("F weighs 3 kg")
  expect verdicts(tab) == ["Your notes fit"]

  // A and E hide each other in the first trial, so it takes a second to rule them out.
  tab.click("A weighs 3 kg")
  tab.click("E weighs 3 kg")
  swap(tab, "A", "B")
  trial(tab)
  expect verdicts(tab) == ["Your notes don't fit", "Your notes fit"]
  expect tab.has_text(css(".caption"), "Your notes fit 1 of 2 trials.")
  expect tab.texts(css(".too-many")) == ["4 of 2"]

  tab.click("Rub out")
  confirm_rub_out(tab)
  expect verdicts(tab).is_empty()
  expect tab.texts(css(".weight small")) == ["0 of 6", "0 of 2"]
}

test "the notebook says how many trials the notes fit, and the advice trusts notes that fit all" {
  tab = open_deal("clover", 7)
  trial(tab)
  tab.click("D weighs 3 kg")
  expect tab.is_visible(
    "Your notes fit 0 of 1 trial. Change them until each dashed loop lies on its golden one. A blank counts as 1 kg."
  )
  tab.click("F weighs 3 kg")
  expect tab.is_visible(
    "Your notes fit 1 of 1 trial. A trial compares only opposite frames, so other weights may fit too."
  )
  swap(tab, "F", "H")
  expect advice_of(tab)[1]
    == "Your notes predict no wobble at all. Check it, or trust them at full speed."
}

test "the prediction follows the notes and the load, and not the real weights" {
  tab = open_deal("clover", 7)
  trial(tab)
  tab.click("A weighs 3 kg")
  swap(tab, "A", "C")
  wait(1s)
  expect advice_of(tab)[1].starts_with("Your notes predict 2.00 kg toward A.")

  // A's in the slot on the right, and a blue dot marks the dashed loop's tip, 2 kg that way.
  expect color_at(tab, 112.0, 0.0).r < 80 and color_at(tab, 0.0, -112.0).r > 180

  tab.click("G weighs 3 kg")
  expect advice_of(tab)[1].starts_with("Your notes predict no wobble at all.")
}

test "the advice doesn't say to trust notes that a trial has ruled out" {
  tab = open_deal("clover", 7)
  trial(tab)
  for target in ["A weighs 3 kg", "B weighs 3 kg"] { tab.click(target) }
  swap(tab, "B", "E")
  expect verdicts(tab) == ["Your notes don't fit"]
  expect advice_of(tab)[1]
    == "Your notes predict no wobble at all. But they don't fit trial 1, so mend them first."
}

test "each dial has the prediction for its own load" {
  tab = open_deal("clover", 7)
  trial(tab)
  tab.click("A weighs 3 kg")
  swap(tab, "A", "C")
  points = tab.attribute(css(".predicted"), "points") else ""
  expect points.split(' ').list()[30] == "0.0,-19.0"
}

test "wildflower's notebook has every weight, and doesn't say how many there are" {
  tab = open_deal("wildflower", 7)
  expect tab.texts(css(".weight")) == ["1 kg", "2 kg", "3 kg", "4 kg", "5 kg"]
}

test "a guess is shown on its own frame, and goes where the frame goes" {
  tab = open_deal("clover", 7)
  tab.click("A weighs 3 kg")
  swap(tab, "A", "C")
  wait(1s)

  // These are at the left end of where a blue chip would be, under the right and top slots' tags.
  expect color_at(tab, 305.0, 48.0).r < 100 and color_at(tab, -40.0, -297.0).r > 180
}
