import test_tabs { css, open_tab, wait }

with test_tabs

test "the page opens on a crowd that mills about, with one suitcase each" {
  tab = open_tab("/")
  expect tab.count(css(".traveler")) == 10
  expect tab.count(css(".traveler .suitcase")) == 10
  wait(2s)
  expect tab.count(css(".traveler.walking")) > 0
}
