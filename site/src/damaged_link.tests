// Addresses that have a batch or a deal, but name no deal.
import json
import test_tabs { BrowserTab, css, wait }
import ./player { advice_of, open_at, open_deal, small_blank_tab, trial }
import ./sitting { Sitting }

with test_tabs

const notice = "That link is damaged, so this may not be the deal you were sent."

// The notice comes a moment after the page does.
fn gives_notice(tab: BrowserTab) -> Bool {
  wait(1s)
  tab.is_visible(notice)
}

test "a damaged link opens clover with a notice, which a reload doesn't bring back" {
  tab = open_at(
    each(
      "/?batch=chestnut&deal=7.",
      "/?batch=chestnut",
      "/?deal=7",
      "/?batch=heather&deal=7",
      "/?batch=chestnut&deal=1000000",
    )
  )

  expect tab.is_visible("Clover honey") and gives_notice(tab)
  tab.reload()
  expect tab.is_visible("Clover honey") and not gives_notice(tab)
}

test "the other parts of an address are ignored" {
  expect not gives_notice(open_at("/?utm_source=chat", browser: "no link"))

  tab = open_at("/?batch=chestnut&deal=7&utm_source=chat")
  expect not gives_notice(tab)
  trial(tab)
  expect advice_of(tab)[0] == "4.43 kg toward H, leaning to G"
}

test "a damaged link asks nothing, and leaves the saved game as it was" {
  tab = open_deal("chestnut", 7)
  trial(tab)
  tab.click("A weighs 3 kg")
  tab.visit("/?batch=linden&deal=7.")
  expect gives_notice(tab) and not tab.is_visible("Leave these frames?")
  expect tab.is_visible("Chestnut honey")
  expect tab.texts(css(".log strong")) == ["1 4.43 kg toward H, leaning to G"]
  expect tab.attribute("A weighs 3 kg", "aria-pressed") == "true"
}

test "the notice stays until it's dismissed" {
  tab = open_at("/?batch=chestnut&deal=7.")
  tab.set_frame_rate(1)
  wait(2m)
  for _ in 0..4 { tab.click("Copy a link to this deal") }
  wait(10s)
  expect tab.is_visible(notice)
  tab.click("Dismiss")
  wait(1s)
  expect not tab.is_visible(notice)
}

test "the notice is added to a live region that's already showing, as a screen reader needs" {
  tab = open_at("/?batch=chestnut&deal=7.")
  expect tab.count(css(".toasts[aria-live]")) == 1 and not tab.is_visible(notice)

  // Nor is it lost to a reload that comes first.
  tab.reload()
  expect gives_notice(tab) and tab.has_text(css(".toasts[aria-live]"), notice)
}

// In each list the first part is whole, the second is missing, and the rest are damaged.
const batch_parts = ["batch=linden", "", "batch=", "batch=Linden", "batch=linden%"]
const deal_parts = ["deal=8", "", "deal", "deal=8)", "deal=-8", "deal=%E0%A4"]

test "any batch and deal are opened, asked about or called damaged, and then forgotten" {
  set_time_limit(120s)
  has_trial = each(false, true)
  var saved = Sitting(:chestnut, 7)
  saved.notes.toggle(:a, 3)
  if has_trial { _ = saved.game.trial_spin() }

  tab = small_blank_tab()
  for batch in batch_parts {
    for deal in deal_parts {
      tab.store(:local, "sitting", json.encode(saved))
      tab.visit("/?{deal}&from=chat&{batch}")
      is_whole = batch == batch_parts[0] and deal == deal_parts[0]
      expect gives_notice(tab) == (not is_whole and "{batch}{deal}" != "")
      expect tab.is_visible("Leave these frames?") == (is_whole and has_trial)
      expect json.try_decode<Sitting>(tab.stored(:local, "sitting") else "")
        == if is_whole and not has_trial { Sitting(:linden, 8) } else { saved }
      if is_whole and has_trial { tab.click("Keep playing") }
      expect not tab.address().contains("batch") and not tab.address().contains("deal")
    }
  }
}
