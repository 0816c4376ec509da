import test_tabs { BrowserTab, css, open_tab, wait }
import ./player { open_deal, swap, trial }

with test_tabs

// In clover's deal 7, swapping F and H balances the drum.
fn ready_to_win() -> BrowserTab {
  tab = open_deal("clover", 7)
  trial(tab)
  swap(tab, "F", "H")
  tab
}

test "the shelf keeps the best score, in every tab and after a reload" {
  tab = ready_to_win()
  other = open_tab("/")
  tab.click("Full speed")
  wait(1s)
  expect tab.is_visible("Clover, best 0 of 3 jars")
  wait(7s)
  expect tab.is_visible("Clover, best 3 of 3 jars") and tab.is_visible("Linden, best 0 of 3 jars")
  expect tab.count(css("nav .full")) == 3
  expect other.is_visible("Clover, best 3 of 3 jars")
  tab.reload()
  expect tab.is_visible("Clover, best 3 of 3 jars")
}

test "leaving in the middle of a golden run keeps its jars" {
  tab = ready_to_win()
  tab.click("Full speed")
  wait(1s)
  tab.click("Chestnut, best 0 of 3 jars")
  wait(8s)
  expect tab.is_visible("Clover, best 3 of 3 jars")
  expect tab.is_visible("Chestnut honey") and tab.is_visible("0 trials · par 3")
}

test "the page asks before it throws trials away, even the one that's spinning" {
  tab = open_deal("clover", 7)
  tab.click("Trial spin")
  tab.click("Linden, best 0 of 3 jars")
  tab.click("Keep playing")
  expect tab.is_visible("Clover honey")
  tab.click("Linden, best 0 of 3 jars")
  tab.click("Deal linden")
  wait(4s)
  expect tab.is_visible("Linden honey") and tab.is_visible("0 trials · par 2")
  expect tab.is_enabled("Trial spin")
}
