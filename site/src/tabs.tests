// The game in several tabs of one browser.
import test_tabs { BrowserTab, css, open_tab, wait }
import ./player { advice_of, full_speed, letters, open_deal, swap, trial }

with test_tabs

fn open_again() -> BrowserTab {
  tab = open_tab("/")
  tab.resize(760, 640)
  tab.set_frame_rate(5)
  tab
}

test "a tab that was left open doesn't erase the trials that were made in another" {
  left_open = open_deal("chestnut", 7)
  tab = open_again()
  trial(tab)
  swap(tab, "A", "B")
  trial(tab)
  tab.close()
  left_open.click("A weighs 3 kg")
  left_open.reload()
  expect left_open.is_visible("2 trials · par 3") and letters(left_open) == "BACDEFGH"
  expect left_open.attribute("A weighs 3 kg", "aria-pressed") == "true"
}

test "a second tab doesn't give a second full-speed run" {
  tab = open_deal("clover", 7)
  trial(tab)
  other = open_again()
  swap(tab, "A", "B")
  full_speed(tab)
  expect advice_of(other)[0] == "It walked off!"
  expect tab.is_visible("Try a new deal") and other.is_visible("Try a new deal")
}
