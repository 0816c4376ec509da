import test_tabs { css, open_tab }

with test_tabs

test "the page opens on the first batch" {
  tab = open_tab("/")
  expect tab.is_visible("Clover honey")
  expect tab.is_visible("Two heavy frames hide among six light ones.")
}
