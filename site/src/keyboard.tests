import test_tabs { css, wait }
import ./luck { Luck }
import ./playing { begin, pick, place, route_count, row_of_three }

with test_tabs, Luck = row_of_three

test "Shift picks without a peek, and an arrow sends someone a few steps or as far as the wall" {
  tab = begin(:dawn)
  pick(tab, "Kofi")
  tab.press("up")
  pick(tab, "Wen")
  tab.press("right")
  wait(1s)
  expect [place(tab, "Kofi"), place(tab, "Wen")] == ["90.0 322.0", "915.0 318.0"]
  expect tab.texts(css(".tag")) == ["?", "?", "?"] and tab.name_of(css(".peeks")) == "4 left"
}

test "an initial peeks, then picks, and then cancels" {
  tab = begin(:dawn)
  tab.press("w")
  tab.press("w")
  expect tab.texts(css(".prompt"))
    == ["Send Wen to a traveler or a spot on the floor, or back to Wen to cancel."]
  expect tab.count(css(".aim")) == 1

  tab.press("w")
  expect tab.count(css(".aim")) == 0 and route_count(tab) == 0
  expect tab.name_of(css(".peeks")) == "3 left"
}
