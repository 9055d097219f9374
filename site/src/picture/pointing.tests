// Whom a point of the picture means.
import math { pi }
import random
import test_tabs { BoundingBox, BrowserTab, css, wait }
import ../luck { Luck }
import ../playing {
  LoadedDice, begin, click_at, feet, line_in, names, pick, place, read_the_row, row_of_three,
  send_to_spot, send_to_the_vent, tag, tap, touch_at, wait_for_routes_to_end,
}

with test_tabs, Luck = LoadedDice {}

const phone = (390, 750)
const rush = LoadedDice { seed: 5, bags: :shuffled(5) }

// Xavi stands at about (665, 403), just behind Cleo at (679, 450).
fn huddle() -> BrowserTab {
  tab = begin(:evening)
  tab.resize(1280, 800)
  wait(54s)
  tab
}

fn has_lane(tab: BrowserTab, part: Str, from: Str, to: Str) -> Bool {
  tab.count(css("{part} .core[d^='M {place(tab, from)} '][d$=' {place(tab, to)}']")) == 1
}

test "in a huddle, a click or a drag on a name or a face takes that traveler" with Luck = rush {
  set_time_limit(120s)
  tab = huddle()
  for (x, y, name, news) in [
    (673.0, 424.0, "Xavi", "Xavi has Vera's bag."),
    (679.0, 401.0, "Cleo", "Cleo has Juno's bag."),
  ] {
    click_at(tab, x, y)
    expect tab.texts(css(".news")) == [news]

    tab.pointer_down()
    tab.point_at(css(".concourse"), 480.0, 160.0)
    tab.pointer_up()
    expect tab.attribute(css(".order .core[d^='M {place(tab, name)}']"), "d") is not none
  }
}

test "from hissing steam, a mark and a forecast agree, and a name plate on top takes the lane"
    with Luck = rush {
  set_time_limit(120s)
  tab = huddle()
  tap(tab, "Xavi")
  tap(tab, "Xavi")
  expect tab.count(css("[data-over=Vera] .steamy .splits svg")) == 1
  expect tab.name_of(css("[data-over=Vera]")) == "Vera: Splits a loop, through steam"

  tab.point_at(css(".concourse"), 552.0, 427.0)
  expect has_lane(tab, ".aim", "Xavi", "Vera")
  expect tab.texts(css(".outlook")) == ["Splits a loop, through steam"]

  // Ivo's name plate lies over Vera here.
  tab.point_at(css(".concourse"), 546.5, 382.0)
  expect has_lane(tab, ".aim", "Xavi", "Ivo")
  expect tab.texts(css(".outlook")) == ["Anyone's guess, through steam"]
}

// The row on a phone, with every tag read and Wen picked.
fn wen_is_picked() -> BrowserTab {
  tab = begin(:dawn, window: phone, by_touch: true)
  _ = read_the_row(tab)
  touch_at(tab, 848.0, 296.0)
  expect tab.count(css("[data-over=Kofi] .splits")) == 1
  tab
}

test "on a phone, either end of a name plate or the top of a mark takes the way round"
    with Luck = row_of_three {
  set_time_limit(120s)
  tab = wen_is_picked()
  (x, y) = each((90.0, 430.0), (125.0, 474.0), (54.0, 474.0), (90.0, 372.0))
  touch_at(tab, x, y)
  wait_for_routes_to_end(tab)
  expect tab.texts(css(".news")) == ["Wen bumped into Kofi. Kofi has the right bag!"]
}

test "on a phone, the end of a name reads its tag" with Luck = row_of_three {
  tab = begin(:dawn, window: phone, by_touch: true)
  touch_at(tab, 125.0, 474.0)
  expect tag(tab, "Kofi") == "E"
}

test "on a phone, the bare floor is still a spot to go straight to" with Luck = row_of_three {
  tab = wen_is_picked()
  touch_at(tab, 700.0, 540.0)
  expect line_in(tab, ".order") == [place(tab, "Wen"), "700.0 540.0"]
}

test "a pressed mark keeps its forecast, and one that isn't showing is floor"
    with Luck = row_of_three {
  tab = wen_is_picked()
  tab.finger_down(css(".concourse"), 90.0, 368.0)
  wait(200ms)
  expect tab.count(css(".prospects")) == 0 and tab.texts(css(".outlook")) == ["Splits a loop"]
  tab.cancel_touch()

  // The marks go as soon as a mouse moves, even if that's onto one of them.
  pick(tab, "Wen")
  tab.point_at(css(".concourse"), 90.0, 368.0)
  expect line_in(tab, ".aim") == [place(tab, "Wen"), "90.0 368.0"]
  tab.pointer_down()
  tab.pointer_up()
  expect line_in(tab, ".order") == [place(tab, "Wen"), "90.0 368.0"]
}

test "a speech bubble is floor, and so is a name plate's place once its traveler has walked on"
    with Luck = row_of_three {
  tab = begin(:dawn, window: phone, by_touch: true)
  _ = read_the_row(tab)
  pick(tab, "Wen")
  expect tab.count(css(".remarks .bubble")) == 3
  tab.point_at(css(".concourse"), 90.0, 350.0)
  expect line_in(tab, ".aim").last() == "90.0 350.0"

  send_to_spot(tab, "Kofi", 90.0, 200.0)
  pick(tab, "Wen")
  tab.point_at(css(".concourse"), 125.0, 474.0)
  expect line_in(tab, ".aim").last() == place(tab, "Kofi")
  wait(1s)
  expect line_in(tab, ".aim").last() == "125.0 474.0"
}

// Expects a click here to read no tag, and to be this spot for someone who's picked.
fn expect_floor(tab: BrowserTab, x: F64, y: F64, spot: Str) {
  mover = names(tab)[0]
  click_at(tab, x, y)
  expect tab.name_of(css(".peeks")) == "4 left" and tab.count(css(".thread")) == 0
  send_to_spot(tab, mover, x, y)
  expect line_in(tab, ".order") == [place(tab, mover), spot]
}

test "where someone's face or name would be in billowing steam is floor" {
  tab = begin(:noon)
  wait(3s)
  hidden = send_to_the_vent(tab)
  wait(2.4s)
  expect place(tab, hidden) == "270.0 410.0"
  wait(1s)
  expect not names(tab).has(hidden)
  expect_floor(tab, 270.0, 361.0, "270.0 361.0")
  expect_floor(tab, 270.0, 430.0, "270.0 430.0")
}

test "a click on someone who's still in the street isn't taken for one on their neighbor" {
  set_time_limit(120s)
  tab = begin(:dawn)
  wait(28s)
  neighbor = names(tab)[0]
  send_to_spot(tab, neighbor, 535.0, 580.0)
  wait(2.8s)

  // A newcomer's top hat is just beside them.
  expect place(tab, neighbor) == "535.0 580.0" and names(tab).size == 3
  expect_floor(tab, 557.0, 572.0, "557.0 572.0")
}

// Something of a traveler's, as the browser measures it. It fills at least an ellipse that's
// `solid` times the size of its box.
data Piece { name: Text, box: BoundingBox, solid: F64 }

// Every piece in the picture, from the bottom up, in the order that README.md gives.
fn pieces(tab: BrowserTab) -> List<Piece> {
  everyone = names(tab)
  var bodies = List<Piece>(), read_tags = List<Piece>(), marks = List<Piece>()
  for name in everyone.sorted_by(name => feet(tab, name).1) {
    for (part, solid) in [
      (".figure", 0.0), (".torso > path:first-child", 0.6), ("circle[r='12']", 0.9),
      (".suitcase", 0.0), (".suitcase rect", 0.9),
    ] {
      bodies.push(Piece { name, box: tab.bounding_box(css("[data-name={name}] {part}")), solid })
    }

    label = Piece { name, box: tab.bounding_box(css("[data-carrier={name}] .tag")), solid: 0.6 }
    if tag(tab, name) == "?" { bodies.push(label) } else { read_tags.push(label) }
    if tab.count(css("[data-over={name}]")) == 1 {
      marks.push(Piece { name, box: tab.bounding_box(css("[data-over={name}]")), solid: 0.6 })
    }
  }

  boxes = tab.bounding_boxes(css(".name-plate"))
  plates = List.filled_by(boxes.size, i => Piece { name: everyone[i], box: boxes[i], solid: 0.9 })
  bodies + plates + read_tags + marks
}

// A point in the hall's units, and whom anyone would see there.
data Sighting { x: F64, y: F64, name: Text }

// Points near the rims of the pieces, where nothing of anyone else's can be over them.
fn sightings(tab: BrowserTab, count: Int, edit rng: random.Rng) -> List<Sighting> {
  (all, picture) = (pieces(tab), tab.bounding_box(css(".concourse")))
  var found = List<Sighting>()
  while found.size < count {
    (level, angle) = (rng.below(all.size), 2.0 * pi * rng.float())
    Piece { name, box, solid } = all[level]
    x = box.x + box.width * (1.0 + solid * angle.cos()) / 2.0
    y = box.y + box.height * (1.0 + solid * angle.sin()) / 2.0
    is_covered = all[level..].any(other => other.name != name and is_near(other.box, x, y))
    if solid > 0.0 and not is_covered and is_near(picture, x, y, margin: -1.0) {
      scale = hall.width / picture.width
      found.push(Sighting { x: (x - picture.x) * scale, y: (y - picture.y) * scale, name })
    }
  }

  found
}

// A box leaves out the width of an outline.
fn is_near(box: BoundingBox, x: F64, y: F64, margin: F64 = 3.0) -> Bool {
  box.x - margin <= x <= box.x + box.width + margin
    and box.y - margin <= y <= box.y + box.height + margin
}

// A Rush Hour crowd with a few tags read, whose speech bubbles are still showing.
fn crowd_at_size(width: Int, height: Int) -> BrowserTab {
  tab = begin(:evening, window: (width, height), by_touch: true)
  tab.set_reduced_motion(true)  // So that nothing moves once it has been measured.
  wait(54s)
  for name in ["Xavi", "Juno", "Vera", "Ivo"] { tap(tab, name) }
  tab
}

test "whoever is seen at a point is taken by a tap, a forecast and each end of a drag"
    with Luck = rush {
  set_time_limit(240s)
  (width, height) = each((390, 750), (1280, 800))
  tab = crowd_at_size(width, height)
  var rng = random.new(width)

  // Xavi is in hissing steam, so everyone else gets a mark.
  pick(tab, "Xavi")
  expect tab.count(css(".prospects .mark")) > 10
  for seen in sightings(tab, 50, edit rng).filter(seen => seen.name != "Xavi") {
    touch_at(tab, seen.x, seen.y)
    expect has_lane(tab, ".order", "Xavi", seen.name)
    pick(tab, "Xavi")
  }

  tab.press("escape")
  for pair in sightings(tab, 50, edit rng).chunks(2) {
    (from, to) = (pair[0], pair[1])
    if from.name == to.name { continue }
    tab.point_at(css(".concourse"), from.x, from.y)
    tab.pointer_down()
    tab.point_at(css(".concourse"), 480.0, 20.0)
    tab.point_at(css(".concourse"), to.x, to.y)
    expect has_lane(tab, ".aim", from.name, to.name)
    tab.pointer_up()
    expect has_lane(tab, ".order", from.name, to.name)
  }
}
