import test_tabs { css, open_tab, wait }

with test_tabs

test "the page opens on the dancer" {
  tab = open_tab("/")
  wait(5s)
  expect tab.is_visible(css(".stage canvas"))
}
