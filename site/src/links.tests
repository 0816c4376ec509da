// What a link does to the game that the browser has, and the question that it may ask first.
import test_tabs { BrowserTab, wait }
import ./player { advice_of, open_deal, swap, tally_of, trial }

with test_tabs

const question = "Leave these frames?"

// Batches look alike from one deal to the next, but their links don't.
fn deal_in(tab: BrowserTab) -> Text {
  tab.click("Copy a link to this deal")
  (_, query) = (tab.copied() else "").cut('?')
  query else ""
}

fn clover_with_a_trial() -> BrowserTab {
  tab = open_deal("clover", 7)
  trial(tab)
  tab
}

test "a link waits while another tab finishes the game" {
  tab = clover_with_a_trial()
  asking = open_deal("chestnut", 7)
  swap(tab, "F", "H")
  expect asking.is_visible(question)
  tab.click("Full speed")
  wait(6s)
  expect tab.is_visible("Trial spin")
  wait(2s)
  expect advice_of(tab)[0] == "A golden run!" and asking.is_visible(question)

  asking.click("Deal chestnut")
  for either in [tab, asking] {
    expect deal_in(either) == "batch=chestnut&deal=7" and tally_of(either) == "0 trials · par 3"
    expect either.is_visible("Clover, best 3 of 3 jars")
  }
}

test "a reload asks again until the link has had its answer" {
  tab = clover_with_a_trial()
  tab.visit("/?batch=chestnut&deal=7")
  tab.reload()
  expect tab.is_visible(question)
  tab.click("Keep playing")
  tab.reload()
  expect not tab.is_visible(question)
  expect deal_in(tab) == "batch=clover&deal=7" and tally_of(tab) == "1 trial · par 2"
}

test "a link's question goes when another tab opens that very deal" {
  tab = clover_with_a_trial()
  (one, other) = (open_deal("chestnut", 7), open_deal("chestnut", 7))
  expect one.is_visible(question) and other.is_visible(question)
  one.click("Deal chestnut")
  for shown in [tab, one, other] {
    expect not shown.is_visible(question) and deal_in(shown) == "batch=chestnut&deal=7"
  }

  trial(tab)
  again = open_deal("chestnut", 7)
  expect not again.is_visible(question) and tally_of(again) == "1 trial · par 3"
}
