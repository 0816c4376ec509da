import test_tabs { css }
import ./player { advice_of, letters, open_deal, swap, trial }

with test_tabs

test "the log keeps each trial's load, pull and comparison, newest first" {
  tab = open_deal("chestnut", 7)
  expect tab.is_visible("Each spin's loop will be kept here.")
  trial(tab)
  swap(tab, "B", "G")
  trial(tab)
  expect tab.texts(css(".log strong")) == ["2 4.24 kg toward A", "1 4.43 kg toward H, leaning to G"]
  expect tab.texts(css(".comparison")) == ["G is 2 kg heavier than B."]
  expect tab.texts(css(".log li:first-child text")).join("") == "AGCDEFBH"
  expect not tab.is_visible("Each spin's loop will be kept here.")

  // The middle point is the tip, which is 4.24 of the chart's 5 kg along a radius of 38.
  points = tab.attribute(css(".log li:first-child .loop"), "points") else ""
  expect points.split(' ').list()[30] == "0.0,-32.2"
}

test "an earlier load can be put back, without another spin" {
  tab = open_deal("chestnut", 7)
  trial(tab)
  swap(tab, "B", "G")
  swap(tab, "A", "G")
  tab.click("Load trial 1 again")
  expect letters(tab) == "ABCDEFGH"
  expect advice_of(tab)[0] == "4.43 kg toward H, leaning to G"
  expect tab.is_visible("In the drum") and tab.is_visible("1 trial · par 3")
}

test "a trial that's one swap from two others gives both comparisons" {
  tab = open_deal("chestnut", 7)
  trial(tab)
  swap(tab, "A", "B")
  swap(tab, "D", "G")
  trial(tab)
  tab.click("Load trial 1 again")
  swap(tab, "A", "B")
  trial(tab)
  expect tab.texts(css(".comparison")) == ["G is 3 kg heavier than D.", "A is 1 kg heavier than B."]
  expect advice_of(tab)[1]
    == "That's one swap from each of 2 trials. G is 3 kg heavier than D. A is 1 kg heavier than B."
}
