import test_tabs { css, wait }
import ./player { open_deal }

with test_tabs

test "capitals pick frames and spin, and Ctrl+A picks none" {
  tab = open_deal("chestnut", 7)
  tab.press("shift+s")
  wait(3.5s)
  expect tab.texts(css(".log strong")) == ["1 4.43 kg toward H, leaning to G"]

  for key in ["shift+a", "shift+b", "shift+s"] { tab.press(key) }
  wait(3.5s)
  expect tab.texts(css(".log strong"))[0] == "2 3.71 kg toward H, leaning to G"
  expect tab.texts(css(".comparison")) == ["A is 1 kg heavier than B."]

  tab.press("ctrl+a")
  expect tab.count(css(".slot[aria-pressed=true]")) == 0
}
