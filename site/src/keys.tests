import test_tabs { css, wait }
import ./player { advice_of, chosen_count, frame, open_deal }

with test_tabs

test "capitals pick frames and spin, and Ctrl+A picks none" {
  tab = open_deal("chestnut", 7)
  tab.press("shift+s")
  wait(3.5s)
  expect tab.texts(css(".log strong")) == ["1 4.43 kg toward H, leaning to G"]

  for key in ["shift+a", "shift+b", "shift+s"] { tab.press(key) }
  wait(3.5s)
  expect tab.texts(css(".log strong"))[0] == "2 3.71 kg toward H, leaning to G"
  expect tab.texts(css(".comparison")) == ["A is 1 kg heavier than B."]

  tab.press("ctrl+a")
  expect chosen_count(tab) == 0
}

test "every letter works with Shift or without, and none does with Ctrl, Alt or Meta" {
  set_time_limit(120s)
  shift = each("", "shift+")
  tab = open_deal("clover", 7)
  for held in ["ctrl+", "alt+", "meta+", "ctrl+alt+", ""] {
    for shown in Frame.all {
      tab.press("{held}{shift}{shown.name}")
      expect (tab.attribute(frame(shown.letter), "aria-pressed") == "true") == (held == "")
      if held == "" { tab.press("escape") }
    }

    tab.press("{held}{shift}s")
    expect (advice_of(tab)[0] == "Spinning…") == (held == "")
  }
}
