import test_tabs { css, wait }
import ./player {
  advice_of, arrows_on, color_at, frame, full_speed, letters, load, open_again, open_deal,
  read_loop, reading_of, swap, tally_of, trial,
}

with test_tabs

const first_reading: List<Text> = [
  "A and E weigh the same.",
  "B is 1 kg heavier than F.",
  "G is 2 kg heavier than C.",
  "H is 3 kg heavier than D.",
]

test "a loop is read as four sentences, for good, at the price that was shown" {
  tab = open_deal("chestnut", 7)
  expect not tab.is_visible("Read this loop")
  tab.click("Trial spin")
  wait(1s)
  expect not tab.is_visible("Read this loop")
  wait(2.5s)
  expect tab.is_visible("Counts as one trial") and reading_of(tab, 1).is_empty()

  tab.click("Read this loop")
  expect reading_of(tab, 1) == first_reading and tab.is_focused(css(".tugs"))
  tab.reload()
  for either in [tab, open_again()] {
    expect reading_of(either, 1) == first_reading and not either.is_visible("Read this loop")
    expect tally_of(either) == "1 trial + 1 hint · par 3"
  }
}

test "a loop that's been read has its arrows, in every tab, while its load is in the drum" {
  tab = open_deal("chestnut", 7)
  trial(tab)
  expect arrows_on(tab).is_empty()
  read_loop(tab, 1)
  expect arrows_on(tab) == [:b, :g, :h]
  swap(tab, "A", "B")
  expect arrows_on(tab).is_empty()
  tab.click("Load trial 1 again")
  expect arrows_on(tab) == [:b, :g, :h]
  tab.reload()
  expect arrows_on(tab) == [:b, :g, :h] and arrows_on(open_again()) == [:b, :g, :h]
}

test "a reading can zoom the chart out, but leaves the log's dial as it was" {
  tab = open_deal("wildflower", 0)
  load(tab, "ABCHEFGD")
  trial(tab)
  expect advice_of(tab)[0] == "3.25 kg midway between E and F"
  in_dial = tab.attribute(css(".log .loop"), "points") else panic("the dial has a loop")

  // The golden loop reaches 182 units on a chart of 4 kg, and 121 on one of 6 kg.
  expect color_at(tab, -66.0, 160.0).b < 120
  read_loop(tab, 1)
  wait(1s)
  expect color_at(tab, -66.0, 160.0).b > 200
  expect tab.attribute(css(".log .loop"), "points") == in_dial
}

test "a win counts the loops that were paid for, and shows the rest read for free" {
  tab = open_deal("chestnut", 7)
  trial(tab)
  read_loop(tab, 1)
  load(tab, "ABCDFGHE")
  trial(tab)
  load(tab, "ABGDECHF")
  expect reading_of(tab, 2).is_empty()
  full_speed(tab)
  expect advice_of(tab) == [
    "A golden run!",
    "You spun out 20 kg of honey after 2 trials and 1 hint. That's as good as it gets.",
  ]

  expect tab.name_of(css(".advice .jars")) == "3 of 3 jars"
  expect reading_of(tab, 2) == [
    "A is 2 kg heavier than F.",
    "G is 2 kg heavier than B.",
    "H is 2 kg heavier than C.",
    "E is 2 kg heavier than D.",
  ]

  expect tally_of(tab) == "2 trials + 1 hint · par 3" and not tab.is_visible("Read this loop")
}

test "a reading can cost a jar, and a trial with no wobble has none to sell" {
  tab = open_deal("clover", 7)
  trial(tab)
  read_loop(tab, 1)
  swap(tab, "F", "H")
  trial(tab)
  expect not tab.is_visible("Read this loop")
  full_speed(tab)
  expect tab.is_visible("Clover, best 2 of 3 jars")
}

test "no loop is read while the drum spins" {
  tab = open_deal("chestnut", 7)
  trial(tab)
  tab.click("Trial spin")
  expect tab.is_disabled("Read this loop")
  wait(3.5s)
  expect not tab.is_disabled("Read this loop") and tally_of(tab) == "1 trial · par 3"
}

test "a frame that's been picked stays in the hand while a loop is read" {
  tab = open_deal("chestnut", 7)
  trial(tab)
  tab.click(frame("A"))
  read_loop(tab, 1)
  tab.click(frame("B"))
  expect letters(tab) == "BACDEFGH"
}
