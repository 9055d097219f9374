import test_tabs { BrowserTab, css, wait }
import ../luck { Luck }
import ../playing { LoadedDice, begin, names, pick, point_to, send_to_the_vent, tap }

with test_tabs, Luck = LoadedDice {}

// SVG paints in the order that's written, and `~` finds what comes later.
fn is_painted_over(tab: BrowserTab, upper: Str, lower: Str) -> Bool {
  tab.count(css(".concourse > :has({lower}) ~ :has({upper})")) > 0
    and tab.count(css(".concourse > :has({upper}) ~ :has({lower})")) == 0
}

test "no name plate covers a read tag, and no speech bubble covers a forecast" {
  tab = begin(:dawn)
  [a, b, _] = names(tab) else panic("three start")
  for name in [a, b, a] { tap(tab, name) }
  expect is_painted_over(tab, ".tag:not(.unread)", ".name-plate")
  expect tab.count(css(".remarks .bubble")) == 2
  expect tab.count(css(".remarks ~ .prospects .mark")) == 2
  point_to(tab, b)
  expect tab.count(css(".remarks ~ .outlook .bubble")) == 1
}

test "a mark is too small to reach the next traveler's, even on a phone" {
  tab = begin(:morning)
  (width, height) = each((360, 640), (1280, 800))
  tab.resize(width, height)
  for name in names(tab)[2..] { tap(tab, name) }
  pick(tab, names(tab)[5])
  expect tab.count(css(".mark .splits")) > 0 and tab.count(css(".mark .joins")) > 0
  pixels_per_unit = tab.bounding_box(css(".concourse")).width / 960.0
  for mark in tab.bounding_boxes(css(".prospects .mark")) {
    expect max(mark.width, mark.height) < 40.0 * pixels_per_unit and mark.width > 12.0
  }
}

test "a way through the steam is marked with a cloud" {
  tab = begin(:noon)
  first = send_to_the_vent(tab)
  wait(1.4s)
  pick(tab, first)
  expect tab.count(css(".prospects .steamy")) == 0
  tab.press("escape")
  wait(1s)
  pick(tab, first)
  expect tab.count(css(".prospects .steamy")) == 6
}
