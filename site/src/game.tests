import test_tabs { BrowserTab, becomes_true, css, wait }
import ./luck { Luck }
import ./playing { begin, bump, read_the_row, row_of_three }

with test_tabs, Luck = row_of_three

// How many seconds each train's clock loses in the next second.
fn pace_of_clocks(tab: BrowserTab) -> List<Int> {
  before = seconds_left(tab)
  wait(1s)
  after = seconds_left(tab)
  List.filled_by(before.size, i => before[i] - after[i])
}

fn seconds_left(tab: BrowserTab) -> List<Int> {
  tab.texts(css(".countdown")).map(countdown => {
    [minutes, seconds] = countdown.split(':').list().filter_map(part => part.to_int())
      else panic("it isn't a countdown")
    60 * minutes + seconds
  })
}

test "once the last pair have their bags and all have boarded, time flies until more arrive" {
  tab = begin(:dawn)
  _ = read_the_row(tab)
  bump(tab, "Wen", "Kofi")
  wait(1s)
  bump(tab, "Wen", "Edith")
  expect tab.texts(css(".news")) == ["Wen bumped into Edith. Both have the right bag!"]
  expect tab.texts(css(".remarks .bubble")) == ["My fault! Ooh, my bag!"]
  expect tab.texts(css(".reunited")) == ["3 of 7"]
  expect tab.texts(css(".prompt")) == ["There's nothing to untangle just now."]

  expect becomes_true(10s, () => tab.count(css(".traveler")) == 0)
  expect pace_of_clocks(tab) == [10, 10, 10, 10]
  expect becomes_true(2s, () => tab.count(css(".traveler")) == 4)
  expect pace_of_clocks(tab) == [1, 1, 1, 1]
}
