import test_tabs { css, open_tab, wait }
import ./luck { Luck }
import ./playing { LoadedDice, begin, click_on, names, tag, tap, wait_for_routes_to_end }

with test_tabs

test "the page opens on a crowd that mills about, with one suitcase each" {
  tab = open_tab("/")
  expect tab.count(css(".traveler")) == 10
  expect tab.count(css(".traveler .suitcase")) == 10
  wait(2s)
  expect tab.count(css(".traveler.walking")) > 0
}

test "README.md's example hands back a bag, whichever way the three are dealt" {
  set_time_limit(120s)
  tab = begin(:dawn)
  var deals = Set<Bool>()
  for _ in 0..6 {
    [a, b, c] = names(tab) else panic("three start")
    for name in [a, b, c] { click_on(tab, name) }
    expect tab.count(css(".loop")) == 1
    deals.add(b.starts_with(tag(tab, a)))

    prompt = tab.texts(css(".prompt"))[0]
    ["Drag", first, "into", second, ..] = prompt.split(' ').list() else panic("it names no pair")
    click_on(tab, first)
    click_on(tab, second)
    wait_for_routes_to_end(tab)
    expect tab.texts(css(".tag.own")) == ["✓"] and tab.texts(css(".reunited")) == ["1 of 7"]
    tab.click("Pause")
    tab.click("Start over")
  }

  expect deals.size == 2
}

test "a pause stops the clocks, and a shift can be resumed, started over or left" {
  tab = begin(:dawn)
  wait(5.5s)
  tab.click("Pause")
  wait(1m)
  tab.click("Resume")
  wait(1.2s)
  expect tab.texts(css(".countdown"))[0] == "1:14"

  tab.click("Pause")
  tab.click("Start over")
  expect tab.texts(css(".countdown"))[0] == "1:20"

  tab.click("Pause")
  tab.click("All shifts")
  expect tab.is_visible("Rush Hour")
}

test "an Escape that's held down pauses the shift, and doesn't resume it" {
  tab = begin(:dawn)
  tab.key_down("escape")
  tab.key_repeat("escape")
  tab.key_up("escape")
  expect tab.is_visible("Tea break")
}

// What the page shows once a key has been held, with the focus on the Pause button.
fn after_holding(key: Str, repeats: Int) -> Text {
  tab = begin(:dawn, with_sound: true)
  tab.focus("Pause")
  tab.key_down(key)
  for _ in 0..repeats { tab.key_repeat(key) }
  tab.key_up(key)
  shown = tab.screen()
  tab.close()
  shown
}

test "holding a key does just what pressing it does" with Luck = LoadedDice {} {
  key = each("escape", "enter", "?", ".", "q")  // Quinn is one of this crowd.
  pressed = after_holding(key, 0)
  expect pressed != after_holding("z", 0)
  for repeats in 1..=2 { expect after_holding(key, repeats) == pressed }
}

test "a shift pauses when its tab is hidden" {
  tab = begin(:dawn)
  tab.hide()
  tab.show()
  expect tab.is_visible("Tea break")
}

test "new passengers arrive, each with one suitcase" {
  tab = begin(:dawn)
  expect tab.count(css(".traveler")) == 3
  wait(31s)
  expect tab.count(css(".traveler")) == 7 and tab.count(css(".traveler .suitcase")) == 7
}

test "Hurry runs the clock five times as fast, until someone new arrives" {
  tab = begin(:dawn)
  tab.click("Hurry")
  wait(4.3s)
  expect tab.texts(css(".arrivals")) == ["0:09"]
  wait(5s)
  expect tab.texts(css(".arrivals")) == ["None"]
  expect tab.texts(css(".countdown"))[0] == "0:47"
}

test "the keys that the pause menu lists hold a door and hurry the clock" {
  tab = begin(:evening)
  tab.press(".")
  wait(3s)
  tab.press("1")
  expect tab.attribute("Hold door 1", "aria-pressed") == "true"
}

test "a shift fits a phone, and all of its stage is in view however it's held" {
  (width, height) = each((360, 640), (844, 390), (1280, 640))

  // A click on Mute could scroll the page.
  tab = begin(:evening, window: (width, height), with_sound: true)
  expect not tab.overflows_horizontally(css("html"))
  (board, concourse) = (tab.bounding_box(css(".departures")), tab.bounding_box(css(".concourse")))
  expect board.y >= 0.0 and concourse.y + concourse.height <= F64(height)
}

test "the first screen plays on after its shift ends, and takes no orders" {
  tab = open_tab("/")
  tab.set_frame_rate(4)
  tab.press("escape")
  wait(2m)
  expect tab.is_visible("Rush Hour") and tab.count(css(".traveler")) > 0
  expect tab.texts(css(".record"))[3] == "24 travelers"
}

test "starting over in the middle of an aim leaves nothing of the larger crowd behind" {
  tab = begin(:dawn)
  wait(34s)
  last = names(tab)[6]
  tap(tab, last)
  tap(tab, last)
  expect tab.count(css(".aim")) == 1
  tab.click("Pause")
  tab.click("Start over")
  wait(1s)
  expect tab.texts(css(".tag")) == ["?", "?", "?"] and tab.count(css(".aim")) == 0
}

test "random clicks and keys break nothing" {
  set_time_limit(120s)
  begin(:evening).run_random_steps(40)
}

test "the tips teach drawing, and say what the marks mean" {
  tab = begin(:dawn)
  expect tab.has_text(css(".handbook"), "draw their route, and drag back to rub it out")
  expect tab.count(css(".legend .mark")) == 4
}
