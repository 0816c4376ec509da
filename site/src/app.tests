import test_tabs { css, open_tab }
import ./player { open_deal }

with test_tabs

test "the page opens on the first batch" {
  tab = open_tab("/")
  expect tab.is_visible("Clover honey")
  expect tab.is_visible("Two heavy frames hide among six light ones.")
}

test "sound can be turned off in the middle of a spin, and stays off" {
  tab = open_deal("clover", 7)
  expect tab.attribute("Sound", "aria-pressed") == "true"
  tab.click("Trial spin")
  tab.click("Sound")
  tab.reload()
  expect tab.attribute("Sound", "aria-pressed") == "false"
}
