import test_tabs { css, wait }
import ../playing { begin }

with test_tabs

test "a door can be held from its last call until the guard's patience runs out" {
  tab = begin(:morning)
  expect tab.texts(css(".countdown")) == ["0:35", "0:55", "1:15", "1:35"]
  expect not tab.is_visible("Hold door 1")

  wait(16.5s)
  tab.click("Hold door 1")
  wait(10.4s)
  expect tab.texts(css(".countdown")) == ["0:19", "0:29", "0:49", "1:09"]
  expect tab.texts(css(".sign .notice")) == ["Let go · 5s", "On time", "On time", "On time"]

  wait(9.6s)
  expect tab.texts(css(".countdown")) == ["0:14", "0:19", "0:39", "0:59"]
  expect tab.texts(css(".sign .notice")) == ["Last call", "Hold door · 15s", "On time", "On time"]
}

test "a door that's let go lets its train leave" {
  tab = begin(:morning)
  wait(34.5s)
  tab.click("Hold door 1")
  tab.click("Hold door 1")
  wait(1s)
  expect tab.texts(css(".sign .notice"))[0] == "All aboard!"
  wait(8s)
  expect tab.texts(css(".sign .notice"))[0] == "Departed"
  expect tab.count(css(".bay.departed")) == 1
  expect not tab.texts(css(".name-plate .platform")).has("1")
}
