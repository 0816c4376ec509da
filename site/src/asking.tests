import test_tabs { BrowserTab, css, wait }
import ./player {
  advice_of, answer_of, full_speed, letters, listed, load, note_count, open_again, open_deal,
  read_loop, swap, tally_of, trial,
}

with test_tabs

const ask_button = "Ask the beekeeper"

fn ask(tab: BrowserTab) -> Text {
  tab.click(ask_button)
  answer_of(tab)
}

fn expect_refusal(tab: BrowserTab) {
  before = tab.stored(:local, "sitting")
  expect tab.is_disabled(ask_button)
  tab.fire_event(ask_button, "click")
  expect answer_of(tab) == "" and tab.stored(:local, "sitting") == before
}

test "the beekeeper can't be asked before the first trial, or while the drum spins" {
  tab = open_deal("chestnut", 7)
  expect tab.is_visible("Each new answer counts as one trial, and asking gives up the third jar.")
  expect_refusal(tab)
  for _ in 0..2 {
    tab.click("Trial spin")
    expect_refusal(tab)
    wait(3.5s)
    expect not tab.is_disabled(ask_button)
  }
}

test "an answer is paid for once, and gives up the third jar" {
  tab = open_deal("clover", 7)
  trial(tab)
  for _ in 0..2 {
    expect ask(tab) == "Put B opposite H." and listed(tab) == ["Put B opposite H."]
    expect tally_of(tab) == "1 trial + 1 hint · par 2" and not tab.is_visible("Load it")
  }

  swap(tab, "F", "H")
  full_speed(tab)
  expect tab.name_of(css(".advice .jars")) == "2 of 3 jars"
  expect advice_of(tab)[1]
    == "You spun out 12 kg of honey after 1 trial and 1 hint. The third jar needs a win without asking the beekeeper, and within par."
  expect listed(tab) == ["Put B opposite H."] and not tab.is_visible(ask_button)
}

test "the beekeeper sees neither the notes nor the deal, and needs just one more trial" {
  set_time_limit(120s)
  tab = open_deal("chestnut", 7)
  trial(tab)
  for i, weight in [3, 2, 2, 1, 3, 1, 4, 4] { tab.click("{"ABCDEFGH"[i..=i]} weighs {weight} kg") }
  load(tab, "ABDGECFH")
  expect ask(tab) == "Try ABCDFGHE next."
  expect letters(tab) == "ABDGECFH" and note_count(tab) == 8

  tab.click("Load it")
  expect letters(tab) == "ABCDFGHE" and tab.is_focused("Trial spin")
  expect advice_of(tab)[0] == "This load hasn't been tried"
  expect tally_of(tab) == "1 trial + 1 hint · par 3"
  trial(tab)
  expect ask(tab) == "Put A opposite E."
  load(tab, "ABDGECFH")
  expect ask(tab) == "ABDGECFH will balance."
}

test "the beekeeper can be sure of the matches without knowing the weights" {
  tab = open_deal("wildflower", 0)
  trial(tab)
  swap(tab, "A", "B")
  trial(tab)
  expect ask(tab) == "Put A opposite B."
  swap(tab, "B", "F")
  expect ask(tab) == "Put C opposite D."
  swap(tab, "D", "G")
  expect ask(tab) == "FACGEBDH will balance."
  full_speed(tab)
  expect tab.name_of(css(".advice .jars")) == "2 of 3 jars"
  expect tally_of(tab) == "2 trials + 3 hints · par 4"
}

test "readings and answers add up to cost two jars, and go with a new deal" {
  set_time_limit(120s)
  tab = open_deal("chestnut", 7)
  trial(tab)
  read_loop(tab, 1)
  expect ask(tab) == "Try ABCDFGHE next."
  tab.click("Load it")
  trial(tab)
  read_loop(tab, 2)
  expect ask(tab) == "Put A opposite E."
  swap(tab, "E", "F")
  expect ask(tab) == "Put B opposite C."
  swap(tab, "C", "G")
  full_speed(tab)
  expect tally_of(tab) == "2 trials + 5 hints · par 3"
  expect tab.name_of(css(".advice .jars")) == "1 of 3 jars"
  expect listed(tab) == ["Try ABCDFGHE next.", "Put A opposite E.", "Put B opposite C."]

  tab.click("Deal again")
  expect tally_of(tab) == "0 trials · par 3" and listed(tab).is_empty() and answer_of(tab) == ""
}

test "the beekeeper can't be asked about the very load that had no wobble" {
  tab = open_deal("clover", 7)
  trial(tab)
  swap(tab, "F", "H")
  trial(tab)
  expect_refusal(tab)
  swap(tab, "A", "E")
  expect ask(tab) == "EBCDAHGF will balance."
}

test "an answer shows in every tab until the load or the trials change, and then stays listed" {
  set_time_limit(120s)
  tab = open_deal("chestnut", 7)
  trial(tab)
  answer = ask(tab)

  // None of these changes the load or the trials.
  swap(tab, "A", "A")
  tab.click("A weighs 3 kg")
  read_loop(tab, 1)
  trial(tab)
  tab.reload()
  other = open_again()
  expect answer_of(tab) == answer and answer_of(other) == answer

  for _ in 0..2 {
    swap(other, "A", "E")
    expect answer_of(tab) == "" and not tab.is_visible("Load it")
  }

  swap(tab, "A", "E")
  expect ask(other) == answer and answer_of(tab) == answer
  trial(tab)
  for either in [tab, other] {
    expect answer_of(either) == "" and listed(either) == [answer]
    expect tally_of(either) == "2 trials + 2 hints · par 3"
  }
}

test "a save with weights that its batch doesn't allow still gets an answer" {
  tab = open_deal("chestnut", 7)
  trial(tab)
  saved = tab.stored(:local, "sitting") else ""
  tab.store(:local, "sitting", saved.replace("chestnut", "clover"))
  tab.reload()
  expect ask(tab) != "" and tally_of(tab) == "1 trial + 1 hint · par 2"
}

test "on a small phone, the price is in view above the button, and the answer comes beside it" {
  tab = open_deal("chestnut", 7)
  tab.resize(340, 640)
  trial(tab)
  expect ask(tab) == "Try ABCDFGHE next."
  (price, button) = (tab.bounding_box(css(".asking small")), tab.bounding_box(ask_button))
  answer = tab.bounding_box(css(".answer"))
  expect price.y < button.y and answer.y < button.y + button.height
  expect not tab.overflows_horizontally(css("html"))
}
