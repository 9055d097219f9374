import test_tabs { BrowserTab, css, wait }
import ./luck { Luck }
import ./playing {
  LoadedDice, begin, bump, click_on, feet, line_in, names, nearest_to_the_vent, place, point_to,
  read_the_row, route_count, row_of_three, send_to_spot, send_to_the_vent, tag, touch_at,
  wait_for_routes_to_end,
}

with test_tabs, Luck = LoadedDice {}

fn is_aiming(tab: BrowserTab) -> Bool { tab.count(css(".aim")) == 1 }

test "a click peeks, and a drag along the thread hands the bag back" {
  tab = begin(:dawn, with_sound: true)
  [a, b, c] = names(tab) else panic("three start")
  for name in [a, b, c] { click_on(tab, name) }
  point_to(tab, a)
  tab.pointer_down()
  point_to(tab, b)
  expect tab.texts(css(".outlook")) == ["Splits a loop"]
  tab.pointer_up()
  wait_for_routes_to_end(tab)
  expect [tag(tab, a), tag(tab, b)] == [c.first_bytes(1), "✓"]
  expect tab.texts(css(".loop .members")) == ["{a} → {c} ↺"]
  expect tab.texts(css(".reunited")) == ["1 of 7"]
}

test "a careless bump joins two loops, as the aim warned" {
  set_time_limit(120s)
  tab = begin(:dawn)
  for name in names(tab) { playing.tap(tab, name) }
  wait(36s)
  everyone = names(tab)
  for name in everyone[3..] { playing.tap(tab, name) }
  expect tab.count(css(".loop")) == 2

  playing.tap(tab, everyone[0])
  for name in everyone[3..] {
    point_to(tab, name)
    if tab.texts(css(".outlook")) == ["Joins two loops"] {
      bump(tab, everyone[0], name)
      break
    }
  }

  expect tab.count(css(".loop")) == 1 and tab.count(css(".thread:not(.loose)")) == 7
  expect tab.has_text(css(".news"), "That joined two loops into one.")
}

test "a drag that's brought back, or ended by Escape, neither nudges nor peeks" {
  tab = begin(:dawn)
  [a, b, _] = names(tab) else panic("three start")
  point_to(tab, a)
  tab.pointer_down()
  point_to(tab, b)
  expect tab.texts(css(".outlook")) == ["Anyone's guess"]
  if each(true, false) { tab.press("escape") } else { point_to(tab, a) }
  tab.pointer_up()
  expect route_count(tab) == 0 and not is_aiming(tab)
  expect tab.name_of(css(".peeks")) == "4 left"
}

test "a second finger can't take over a drag, and a canceled touch sends nobody" {
  tab = begin(:dawn)
  (x, y) = feet(tab, names(tab)[0])
  tab.finger_down(css(".concourse"), x, y)
  tab.finger_move(css(".concourse"), 480.0, 160.0)
  tab.finger_down(css(".concourse"), 20.0, 20.0, finger: 2)
  tab.finger_up(finger: 2)
  expect is_aiming(tab) and route_count(tab) == 0
  tab.cancel_touch()
  expect not is_aiming(tab) and route_count(tab) == 0
}

test "time runs at a quarter speed during an aim, and an arrow sends the traveler aside" {
  tab = begin(:dawn)
  first = names(tab)[0]
  playing.tap(tab, first)
  playing.tap(tab, first)
  wait(10s)
  expect tab.texts(css(".countdown"))[0] == "1:18"

  (x, y) = feet(tab, first)
  (key, goal) = if x < 480.0 { ("right", x + 130.0) } else { ("left", x - 130.0) }
  tab.press(key)
  wait(1.2s)
  expect (feet(tab, first).0 - goal).abs() < 5.0 and feet(tab, first).1 == y
}

test "an aim ends at a pause, and when the traveler's whistle blows" {
  tab = begin(:dawn)
  first_out =
    tab.texts(css(".name-plate .platform")).find("1") else panic("each train has a passenger")
  name = names(tab)[first_out]
  playing.tap(tab, name)
  playing.tap(tab, name)
  tab.click("Pause")
  tab.click("Resume")
  expect not is_aiming(tab)

  wait(79.6s)
  playing.tap(tab, name)
  expect is_aiming(tab)
  wait(3s)
  expect not is_aiming(tab)
}

test "a press that's let go after the steam has covered its traveler is no peek" {
  tab = begin(:noon)
  wait(3s)
  first = send_to_the_vent(tab)
  wait(2.4s)
  point_to(tab, first)
  tab.pointer_down()
  wait(1.6s)
  news = tab.texts(css(".news"))
  tab.pointer_up()
  expect not names(tab).has(first) and tab.count(css(".thread")) == 0
  expect tab.name_of(css(".peeks")) == "4 left" and tab.texts(css(".news")) == news
}

test "a player with only a keyboard is shown what a bump would do" {
  tab = begin(:dawn)
  for name in names(tab) { playing.tap(tab, name) }
  playing.tap(tab, names(tab)[0])
  expect tab.count(css(".prospects .mark")) == 2 and tab.count(css(".prospects .splits")) == 2
  tab.press("escape")
  expect tab.count(css(".prospects .mark")) == 0
}

// The kind of mark that's over a traveler, any letter on it, and what a screen reader says of it.
fn mark_over(tab: BrowserTab, name: Str) -> Text? {
  over = "[data-over={name}]"
  kind = try ["splits", "joins", "blocked"].first_where(it => tab.count(css("{over} .{it}")) == 1)
  letter = if kind == "blocked" { " {tab.texts(css("{over} text"))[0]}" } else { "" }
  "{kind}{letter} / {tab.name_of(css(over))}"
}

// Expects the keyboard's forecasts to match the pointer's, and returns the first word of each.
fn compare_forecasts(tab: BrowserTab) -> Set<Text> {
  everyone = names(tab)
  var kinds = Set<Text>()
  for mover in everyone {
    playing.pick(tab, mover)
    told = everyone.map(name => mark_over(tab, name))
    for i, name in everyone {
      point_to(tab, name)
      outlook = tab.texts(css(".outlook")).join("")
      words = outlook.words().list().map(word => "{word}")
      if words.first() is some(word) { kinds.add(word) }
      expect told[i] == match words.first() else "" {
        "Splits" => some("splits / {name}: {outlook}")
        "Joins" => some("joins / {name}: {outlook}")
        "No" => some("blocked {words[3].first_bytes(1)} / {name}: {outlook}")
        else => none
      }
    }

    expect tab.count(css(".prospects .mark")) == 0
  }

  kinds
}

test "whatever the pointer finds out about a bump, the keyboard is told too" {
  set_time_limit(120s)
  tab = begin(:morning)
  for name in names(tab)[2..] { playing.tap(tab, name) }
  expect compare_forecasts(tab) == Set.of(["Splits", "Joins", "Anyone's"])
}

test "a finger that picks someone is shown the marks before its second tap" {
  tab = begin(:dawn, by_touch: true, with_sound: true)
  [a, b, c] = names(tab) else panic("three start")
  for name in [a, b, c, a] {
    (x, y) = feet(tab, name)
    touch_at(tab, x, y)
  }

  expect is_aiming(tab) and tab.bounding_boxes(css(".prospects .splits")).size == 2
}

test "an aim through hissing steam is warned of it" {
  tab = begin(:noon)
  wait(3s)
  first = nearest_to_the_vent(tab)
  playing.pick(tab, first)
  tab.point_at(css(".concourse"), 270.0, 410.0)
  expect tab.texts(css(".outlook")) == ["Through steam"]
}

test "the keys and two taps take the way round that the hint draws" with Luck = row_of_three {
  set_time_limit(120s)
  tab = begin(:dawn)
  (mover, middle, owner) = read_the_row(tab)
  expect tab.has_text(css(".prompt"), "Drag {mover} into {owner} ")
  expect not tab.has_text(css(".prompt"), "in the way")
  way = line_in(tab, ".hint")
  expect way.size > 2 and way[0] == place(tab, mover) and way.last() == place(tab, owner)

  playing.tap(tab, mover)
  if each(true, false) {
    playing.tap(tab, owner)
  } else {
    point_to(tab, owner)
    expect tab.texts(css(".outlook")) == ["Splits a loop"]
    tab.pointer_down()
    tab.pointer_up()
  }

  // The others stroll about meanwhile, and the bends stay put.
  wait(1.6s)
  left = line_in(tab, ".order")
  expect left[0] == place(tab, mover) and left.last() == place(tab, owner)
  expect left[1..left.size - 1] == way[1..way.size - 1]
  wait_for_routes_to_end(tab)
  expect [tag(tab, owner), tag(tab, middle)] == ["✓", mover.first_bytes(1)]
}

test "with no way round, the hint and the forecast say so, and the walker goes straight"
    with Luck = row_of_three {
  set_time_limit(120s)
  tab = begin(:dawn)
  (mover, guard, owner) = read_the_row(tab)
  send_to_spot(tab, guard, 80.0, 548.0)
  wait(1.2s)
  send_to_spot(tab, owner, 45.0, 580.0)
  wait(1.4s)
  expect tab.has_text(css(".prompt"), "Drag {mover} into {owner} ")
  expect tab.has_text(css(".prompt"), ". {guard} is in the way.")

  expect compare_forecasts(tab) == Set.of(["No", "Splits"])
  playing.pick(tab, mover)
  point_to(tab, owner)
  expect tab.texts(css(".outlook")) == ["No way round. {guard} is in the way"]
  playing.tap(tab, owner)
  expect line_in(tab, ".order") == [place(tab, mover), "45.0 580.0"]
}

// Draws with the mouse or a finger from a traveler's middle through these points, and holds on.
fn draw(tab: BrowserTab, name: Str, points: [(F64, F64)], by_finger: Bool = false) {
  (x, y) = feet(tab, name)
  if by_finger {
    tab.finger_down(css(".concourse"), x, y - 25.0)
    for (to_x, to_y) in points { tab.finger_move(css(".concourse"), to_x, to_y) }
  } else {
    point_to(tab, name)
    tab.pointer_down()
    for (to_x, to_y) in points { tab.point_at(css(".concourse"), to_x, to_y) }
  }
}

test "a straight drag is warned of the one in the middle, and bumps them" with Luck = row_of_three {
  tab = begin(:dawn)
  (mover, middle, owner) = read_the_row(tab)
  draw(tab, mover, [(90.0, 430.0)])
  expect tab.texts(css(".outlook")) == ["{middle} is in the way"]
  tab.pointer_up()
  wait_for_routes_to_end(tab)
  expect tab.has_text(css(".news"), "{mover} bumped into {middle}.")
  expect tag(tab, owner) == middle.first_bytes(1)
}

test "an arc that's drawn by mouse or finger shows on the floor, and is walked"
    with Luck = row_of_three {
  set_time_limit(120s)
  tab = begin(:dawn)
  (mover, middle, owner) = read_the_row(tab)
  by_finger = each(false, true)
  draw(tab, mover, [(600.0, 200.0), (300.0, 200.0), (90.0, 430.0)], by_finger: by_finger)
  line = line_in(tab, ".aim")
  expect line.size == 4 and [line[0], line[3]] == [place(tab, mover), place(tab, owner)]
  expect tab.texts(css(".outlook")) == ["Splits a loop"]

  if by_finger { tab.finger_up() } else { tab.pointer_up() }
  expect line_in(tab, ".order") == line
  wait(2s)
  expect line_in(tab, ".order") == [place(tab, mover), line[2], place(tab, owner)]
  wait_for_routes_to_end(tab)
  expect [tag(tab, owner), tag(tab, middle)] == ["✓", mover.first_bytes(1)]
}

test "a drag that comes halfway back is walked halfway" with Luck = row_of_three {
  tab = begin(:dawn)
  mover = names(tab)[0]
  draw(tab, mover, [(548.0, 293.0), (698.0, 293.0)])
  tab.pointer_up()
  expect line_in(tab, ".order").size == 2
  wait(1.2s)
  expect route_count(tab) == 0 and (feet(tab, mover).0 - 698.0).abs() < 1.0
}

// Moves the mouse in a straight line.
fn glide(tab: BrowserTab, from: (F64, F64), to: (F64, F64), moves: Int) {
  for i in 1..=moves {
    done = F64(i) / F64(moves)
    (x, y) = (from.0 + (to.0 - from.0) * done, from.1 + (to.1 - from.1) * done)
    tab.point_at(css(".concourse"), x, y)
  }
}

test "coming back along the lane rubs it out, from a face, a coat or a name"
    with Luck = row_of_three {
  set_time_limit(120s)
  tab = begin(:dawn)
  y = each(269.0, 296.0, 338.0)
  tab.point_at(css(".concourse"), 848.0, y)
  tab.pointer_down()
  glide(tab, (848.0, y), (200.0, 405.0), 20)
  expect line_in(tab, ".aim") == [place(tab, "Wen"), "200.0 405.0"]
  glide(tab, (200.0, 405.0), (718.0, 335.0), 16)
  tab.pointer_up()
  expect line_in(tab, ".order") == [place(tab, "Wen"), "718.0 335.0"]
  wait(1s)
  expect place(tab, "Wen") == "718.0 335.0" and not tab.has_text(css(".news"), "bumped")
}

test "a key doesn't disturb a drawing, unless it picks someone else" with Luck = row_of_three {
  tab = begin(:dawn)
  [mover, _, other] = names(tab) else panic("three start")
  draw(tab, mover, [(800.0, 180.0), (600.0, 180.0)])
  line = line_in(tab, ".aim")
  tab.press("?")
  expect line.size == 3 and line_in(tab, ".aim") == line
  playing.pick(tab, other)
  tab.pointer_up()
  expect line_in(tab, ".order") == [place(tab, other), line[2]]
}

// Hides someone at this spot in the first cloud, and draws a read traveler's route through it.
// Returns what the page then shows.
fn draw_past_someone_hidden(x: F64, y: F64) -> List<Text> {
  tab = begin(:noon, browser: "{x}")
  [_, _, hidden, mover, ..] = names(tab) else panic("seven start")
  wait(5.6s)
  send_to_spot(tab, hidden, x, y)
  wait(800ms)
  playing.tap(tab, mover)
  draw(tab, mover, [(330.0, 400.0), (330.0, 560.0)])
  expect not names(tab).has(hidden) and tab.texts(css(".outlook")) == ["Through steam"]
  shown = [tab.screen(), "{tab.count(css("main *"))} elements"]
    + line_in(tab, ".aim")
    + names(tab).map(name => place(tab, name))
  tab.close()
  shown
}

test "a route through a cloud looks the same whether or not someone is hidden on it" {
  set_time_limit(120s)
  expect draw_past_someone_hidden(335.0, 450.0) == draw_past_someone_hidden(280.0, 480.0)
}

test "a lane to a traveler disappears as they board, and its walker stops"
    with Luck = row_of_three {
  set_time_limit(120s)
  tab = begin(:dawn)
  (boarder, middle, mover) = read_the_row(tab)
  bump(tab, boarder, middle)
  wait(2s)
  playing.pick(tab, mover)
  playing.tap(tab, boarder)
  expect route_count(tab) == 1
  while names(tab).has(boarder) {
    expect route_count(tab) == 1
    wait(200ms)
  }

  stop = place(tab, mover)
  expect route_count(tab) == 0
  wait(1s)
  expect place(tab, mover) == stop
}

test "a route disappears at its walker's whistle" {
  set_time_limit(120s)
  tab = begin(:morning)
  name =
    names(tab)[tab.texts(css(".name-plate .platform")).find("1") else panic("it has a passenger")]
  wait(34.6s)
  send_to_spot(tab, name, 45.0, 580.0)
  wait(200ms)
  expect route_count(tab) == 1
  wait(600ms)
  expect route_count(tab) == 0 and tab.count(css("[data-name={name}].hurrying")) == 1
}
