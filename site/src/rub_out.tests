import test_tabs { wait }
import ./player { advice_of, confirm_rub_out, note_count, open_deal, swap, trial }

with test_tabs

const question = "Rub out all your notes?"

test "notes are rubbed out at once before a trial, and after one only when that's confirmed" {
  tab = open_deal("chestnut", 7)
  tab.click("A weighs 3 kg")
  tab.click("Rub out")
  expect not tab.is_visible(question) and note_count(tab) == 0

  trial(tab)
  for target in ["A weighs 3 kg", "H weighs 4 kg"] { tab.click(target) }
  saved = tab.stored(:local, "sitting")
  tab.click("Rub out")
  expect tab.is_visible(question)
  tab.click("Keep them")
  expect note_count(tab) == 2 and tab.stored(:local, "sitting") == saved

  tab.click("Rub out")
  confirm_rub_out(tab)
  expect note_count(tab) == 0 and tab.is_visible("1 trial · par 3")
  tab.reload()
  expect note_count(tab) == 0 and tab.is_visible("1 trial · par 3")
}

test "the page asks during the first trial, and the question outlasts the spin" {
  tab = open_deal("chestnut", 7)
  for target in ["A weighs 3 kg", "Trial spin", "Rub out"] { tab.click(target) }
  expect tab.is_visible(question)
  wait(3.5s)
  confirm_rub_out(tab)
  expect note_count(tab) == 0 and tab.is_visible("1 trial · par 3")
}

test "from the moment that full speed ends the deal, notes are rubbed out at once" {
  (other, time, headline) =
    each(("H", 1s, "Full speed…"), ("H", 8s, "A golden run!"), ("C", 8s, "It walked off!"))

  tab = open_deal("clover", 7)
  trial(tab)
  swap(tab, "F", other)
  for target in ["A weighs 3 kg", "Full speed"] { tab.click(target) }
  wait(time)
  expect advice_of(tab)[0] == headline
  tab.click("Rub out")
  expect not tab.is_visible(question) and note_count(tab) == 0
}
