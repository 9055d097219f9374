// Helpers for the page tests, which know only what the page shows.
import test_tabs { BrowserTab, becomes_true, css, open_blank_tab, wait }
import ./luck { Luck }
import ./rules/deal { Deal }
import ./rules/shift { Shift }

// With these, a test knows the bags without peeking: in each party, one holds the next one's.
pub data LoadedDice { seed: Int = 1, bags: Deal = :in_order }

pub LoadedDice is Luck {
  fn crowd_seed(self) -> Int { @seed }
  fn deal(self) -> Deal { @bags }
}

// Opens the page and starts a shift. `window` is a width and a height in pixels. Sound needs a real
// browser, which is slower, so a test has to ask for it.
pub fn begin(
  shift: Shift,
  window: (Int, Int)? = none,
  by_touch: Bool = false,
  with_sound: Bool = false,
  browser: Str = "tab",
) -> BrowserTab {
  tab = open_blank_tab(browser: browser)
  if by_touch { tab.add_touch_screen() }
  if window is some((width, height)) { tab.resize(width, height) }
  tab.visit("/")
  tab.set_frame_rate(5)
  tab.click(css("[data-shift={shift.name}]"))
  if not with_sound { tab.click("Mute") }
  tab
}

// Those in sight, in order of arrival.
pub fn names(tab: BrowserTab) -> List<Text> { tab.texts(css(".name-plate text:last-child")) }

pub fn tap(tab: BrowserTab, name: Str) { tab.press(name.first_bytes(1).lower_ascii()) }

pub fn tag(tab: BrowserTab, name: Str) -> Text { tab.texts(css("[data-carrier={name}] .tag"))[0] }

// Where a traveler stands, as in "120.0 300.5".
pub fn place(tab: BrowserTab, name: Str) -> Text {
  transform = tab.attribute(css("[data-name={name}]"), "transform") else panic("it has no place")
  transform.replace("translate(", "").replace(")", "")
}

pub fn feet(tab: BrowserTab, name: Str) -> (F64, F64) {
  [x, y] = place(tab, name).words().list().filter_map(word => word.to_float())
    else panic("it isn't a point")
  (x, y)
}

pub fn pick(tab: BrowserTab, name: Str) { tab.press("shift+{name.first_bytes(1).lower_ascii()}") }

pub fn point_to(tab: BrowserTab, name: Str) {
  (x, y) = feet(tab, name)
  tab.point_at(css(".concourse"), x, y - 25.0)
}

pub fn click_on(tab: BrowserTab, name: Str) {
  point_to(tab, name)
  tab.pointer_down()
  tab.pointer_up()
}

pub fn click_at(tab: BrowserTab, x: F64, y: F64) {
  tab.point_at(css(".concourse"), x, y)
  tab.pointer_down()
  tab.pointer_up()
}

pub fn touch_at(tab: BrowserTab, x: F64, y: F64) {
  tab.finger_down(css(".concourse"), x, y)
  tab.finger_up()
}

pub fn send_to_spot(tab: BrowserTab, name: Str, x: F64, y: F64) {
  pick(tab, name)
  click_at(tab, x, y)
}

// The points of the one line that's drawn in this part of the picture.
pub fn line_in(tab: BrowserTab, part: Str) -> List<Text> {
  path = tab.attribute(css("{part} .core"), "d") else panic("it has no line")
  path.replace("M ", "").split_text(" L ").list().map(point => "{point}")
}

// With these dice, the first shift's three stand in a row, at about (848, 318), (460, 370) and
// (90, 452). The hint names the outer two.
pub const row_of_three = LoadedDice { seed: 10 }

// With these, the second shift starts with Ada, for platform 3, holding the bag of Bruno, whose
// train leaves platform 2 in 55 seconds. Left alone, neither is bumped for 44.
pub const ada_and_bruno = LoadedDice { seed: 15878 }

pub const ada_to_bruno = "Drag Ada into Bruno to hand over Bruno's bag, for platform 2."

// Reads their tags, and returns them from right to left.
pub fn read_the_row(tab: BrowserTab) -> (Text, Text, Text) {
  [right, left, middle] = names(tab) else panic("three start")
  for name in [right, middle, left] { tap(tab, name) }
  (right, middle, left)
}

// How many travelers are seen to be on a route.
pub fn route_count(tab: BrowserTab) -> Int { tab.count(css(".order")) }

pub fn wait_for_routes_to_end(tab: BrowserTab) {
  expect becomes_true(8s, () => route_count(tab) == 0)
}

// Sends one traveler at another, and waits for the apology.
pub fn bump(tab: BrowserTab, mover: Str, other: Str) {
  pick(tab, mover)
  tap(tab, other)
  wait_for_routes_to_end(tab)
}

// They can get to the first vent without a bump.
pub fn nearest_to_the_vent(tab: BrowserTab) -> Text {
  names(tab).sorted_by(name => (feet(tab, name).0 - 270.0).hypot(feet(tab, name).1 - 410.0))[0]
}

// Returns whom it sent.
pub fn send_to_the_vent(tab: BrowserTab) -> Text {
  first = nearest_to_the_vent(tab)
  send_to_spot(tab, first, 270.0, 410.0)
  first
}

fn is_finished(tab: BrowserTab) -> Bool { tab.count(css(".montage")) == 1 }

pub fn follow_hints(tab: BrowserTab) {
  while not is_finished(tab) {
    prompt = tab.texts(css(".prompt"))[0]
    match prompt.split(' ').list() {
      ["Tap", name, ..] => tap(tab, name)
      ["Drag", mover, "into", other, ..] => bump(tab, mover, other)
      else => {}
    }

    wait(1s)
  }
}

pub fn hurry_to_the_end(tab: BrowserTab) {
  while not is_finished(tab) {
    if tab.attribute("Hurry", "aria-pressed") != "true" { tab.click("Hurry") }
    wait(2s)
  }
}
