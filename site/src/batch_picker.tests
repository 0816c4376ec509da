import test_tabs { BrowserTab, css, wait }
import ./player { advice_of, full_speed, open_again, open_deal, swap, trial }

with test_tabs

// In clover's deal 7, swapping F and H balances the drum.
fn open_balanced_clover() -> BrowserTab {
  tab = open_deal("clover", 7)
  trial(tab)
  swap(tab, "F", "H")
  tab
}

test "the shelf keeps the best score, in every tab and after a reload" {
  tab = open_balanced_clover()
  other = open_again()
  tab.click("Full speed")
  wait(1s)
  expect tab.is_visible("Clover, best 0 of 3 jars")
  wait(7s)
  expect tab.is_visible("Clover, best 3 of 3 jars") and tab.is_visible("Linden, best 0 of 3 jars")
  expect tab.count(css("nav .full")) == 3
  expect other.is_visible("Clover, best 3 of 3 jars")
  tab.reload()
  expect tab.is_visible("Clover, best 3 of 3 jars")
}

test "leaving in the middle of a golden run keeps its jars" {
  tab = open_balanced_clover()
  tab.click("Full speed")
  wait(1s)
  tab.click("Chestnut, best 0 of 3 jars")
  wait(8s)
  expect tab.is_visible("Clover, best 3 of 3 jars")
  expect tab.is_visible("Chestnut honey") and tab.is_visible("0 trials · par 3")
}

test "following a link in the middle of a golden run keeps its jars" {
  tab = open_balanced_clover()
  tab.click("Full speed")
  wait(1s)
  tab.visit("/?batch=linden&deal=7")
  expect tab.is_visible("Linden honey")
  expect tab.is_visible("Clover, best 3 of 3 jars") and tab.count(css("nav .full")) == 3
}

test "a drum that walks off puts nothing on the shelf, even after a balanced trial" {
  tab = open_balanced_clover()
  trial(tab)
  swap(tab, "F", "A")
  full_speed(tab)
  expect advice_of(tab)[0] == "It walked off!"
  expect tab.is_visible("Clover, best 0 of 3 jars")
  tab.reload()
  expect tab.is_visible("Clover, best 0 of 3 jars")
}

test "a golden run that another tab cuts short keeps its jars, and so does that tab's win" {
  tab = open_balanced_clover()
  tab.click("Full speed")

  // In linden's deal 7, C, E, F and H weigh 3 kg.
  other = open_deal("linden", 7)
  trial(other)
  swap(other, "B", "C")
  swap(other, "D", "E")
  full_speed(other)
  for either in [tab, other] {
    expect either.is_visible("Clover, best 3 of 3 jars")
    expect either.is_visible("Linden, best 3 of 3 jars")
  }
}

test "the page asks before it throws trials away, even the one that's spinning" {
  tab = open_deal("clover", 7)
  tab.click("Trial spin")
  tab.click("Linden, best 0 of 3 jars")
  tab.click("Keep playing")
  expect tab.is_visible("Clover honey")
  tab.click("Linden, best 0 of 3 jars")
  tab.click("Deal linden")
  wait(4s)
  expect tab.is_visible("Linden honey") and tab.is_visible("0 trials · par 2")
  expect tab.is_enabled("Trial spin")
}
