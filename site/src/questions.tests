// When the page asks the player first, and what drops a question. A link's is in links.tests.
import test_tabs { BrowserTab, css, wait }
import ./player {
  advice_of, confirm_rub_out, full_speed, letters, note_count, open_again, open_deal, swap, trial,
}

with test_tabs

test "the page asks before it throws trials away, even the one that's spinning" {
  tab = open_deal("clover", 7)
  tab.click("Trial spin")
  tab.click("Linden, best 0 of 3 jars")
  tab.click("Keep playing")
  expect tab.is_visible("Clover honey")
  tab.click("Linden, best 0 of 3 jars")
  tab.click("Deal linden")
  wait(4s)
  expect tab.is_visible("Linden honey") and tab.is_visible("0 trials · par 2")
  expect tab.is_enabled("Trial spin")
}

const rub_out_question = "Rub out all your notes?"

test "notes are rubbed out at once before a trial, and after one only when that's confirmed" {
  tab = open_deal("chestnut", 7)
  tab.click("A weighs 3 kg")
  tab.click("Rub out")
  expect not tab.is_visible(rub_out_question) and note_count(tab) == 0

  trial(tab)
  for target in ["A weighs 3 kg", "H weighs 4 kg"] { tab.click(target) }
  saved = tab.stored(:local, "sitting")
  tab.click("Rub out")
  expect tab.is_visible(rub_out_question)
  tab.click("Keep them")
  expect note_count(tab) == 2 and tab.stored(:local, "sitting") == saved

  tab.click("Rub out")
  confirm_rub_out(tab)
  expect note_count(tab) == 0 and tab.is_visible("1 trial · par 3")
  tab.reload()
  expect note_count(tab) == 0 and tab.is_visible("1 trial · par 3")
}

test "the page asks during the first trial, and the question outlasts the spin" {
  tab = open_deal("chestnut", 7)
  for target in ["A weighs 3 kg", "Trial spin", "Rub out"] { tab.click(target) }
  expect tab.is_visible(rub_out_question)
  wait(3.5s)
  confirm_rub_out(tab)
  expect note_count(tab) == 0 and tab.is_visible("1 trial · par 3")
}

test "from the moment that full speed ends the deal, notes are rubbed out at once" {
  (other, time, headline) =
    each(("H", 1s, "Full speed…"), ("H", 8s, "A golden run!"), ("C", 8s, "It walked off!"))

  tab = open_deal("clover", 7)
  trial(tab)
  swap(tab, "F", other)
  for target in ["A weighs 3 kg", "Full speed"] { tab.click(target) }
  wait(time)
  expect advice_of(tab)[0] == headline
  tab.click("Rub out")
  expect not tab.is_visible(rub_out_question) and note_count(tab) == 0
}

test "the page asks before running a load that's known to wobble" {
  tab = open_deal("clover", 7)
  trial(tab)
  tab.click("Full speed")
  tab.click("Keep testing")
  expect advice_of(tab)[0] == "2.83 kg toward E"
  tab.click("Full speed")
  tab.click("Run it anyway")
  wait(6s)
  expect advice_of(tab)[0] == "It walked off!"
}

test "the page asks before running pairs that wobbled, even the other way round" {
  tab = open_deal("clover", 7)
  trial(tab)
  swap(tab, "A", "E")
  tab.click("Full speed")
  expect tab.is_visible("These pairs wobbled in trial 1")
  expect tab.is_visible(
    "At full speed the extractor will walk off, and that's the end of this deal."
  )
  tab.click("Keep testing")
  expect letters(tab) == "EBCDAFGH" and tab.is_visible("1 trial · par 2")
  tab.click("Full speed")
  tab.click("Run it anyway")
  wait(6s)
  expect advice_of(tab)[0] == "It walked off!"
}

fn expect_question(tab: BrowserTab, title: Str) {
  tab.click("Full speed")
  expect tab.is_visible(title)
  tab.click("Keep testing")
}

test "the question names this load's own trial, or else the earliest with its pairs" {
  tab = open_deal("clover", 7)
  trial(tab)
  swap(tab, "A", "B")
  trial(tab)
  swap(tab, "E", "F")
  expect letters(tab) == "BACDFEGH"
  expect_question(tab, "These pairs wobbled in trial 1")
  trial(tab)
  expect tab.is_visible("3 trials · par 2")
  expect_question(tab, "This load wobbled in trial 3")
  swap(tab, "C", "G")
  expect_question(tab, "These pairs wobbled in trial 1")
}

test "pairs that balanced in a trial run unasked" {
  tab = open_deal("clover", 7)
  trial(tab)
  swap(tab, "F", "H")
  trial(tab)
  swap(tab, "A", "E")
  full_speed(tab)
  expect advice_of(tab)[0] == "A golden run!"
  expect tab.name_of(css(".advice .jars")) == "3 of 3 jars"
}

test "a load that keeps only two of a trial's pairs runs unasked" {
  tab = open_deal("clover", 7)
  trial(tab)
  swap(tab, "A", "B")
  full_speed(tab)
  expect advice_of(tab)[0] == "It walked off!"
}

test "a question is dropped when another tab changes what it was about" {
  tab = open_deal("clover", 7)
  trial(tab)
  other = open_again()
  (button, answer) =
    each(("Full speed", "Run it anyway"), ("Linden, best 0 of 3 jars", "Deal linden"))

  tab.click(button)
  expect tab.is_visible(answer)
  swap(other, "A", "B")
  expect not tab.is_visible(answer)
  expect tab.is_visible("1 trial · par 2") and letters(tab) == "BACDEFGH"
}

test "the question about rubbing out is dropped when another tab changes the game or the notes" {
  tab = open_deal("clover", 7)
  trial(tab)
  for target in ["A weighs 3 kg", "Rub out"] { tab.click(target) }
  other = open_again()
  expect tab.is_visible(rub_out_question)
  if each(true, false) { swap(other, "A", "B") } else { other.click("D weighs 3 kg") }
  expect not tab.is_visible(rub_out_question)
  expect tab.attribute("A weighs 3 kg", "aria-pressed") == "true"

  tab.click("Rub out")
  expect tab.is_visible(rub_out_question)
}

test "a note in another tab drops the question about a new deal, but not the one about full speed" {
  tab = open_deal("clover", 7)
  trial(tab)
  other = open_again()
  tab.click("Full speed")
  other.click("D weighs 3 kg")
  expect tab.is_visible("This load wobbled in trial 1")
  other.click("Ask the beekeeper")
  expect not tab.is_visible("This load wobbled in trial 1")

  warning = "You'll get a new deal of linden, and this one's trials and notes will go."
  tab.click("Linden, best 0 of 3 jars")
  expect tab.is_visible(warning)
  other.click("F weighs 3 kg")
  expect not tab.is_visible(warning)
}
