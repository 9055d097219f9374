// Helpers for the page tests, which know only what the page shows.
import test_tabs { BrowserTab, becomes_true, css, open_tab, wait }
import ./luck { Luck }
import ./rules/deal { Deal }
import ./rules/shift { Shift }

// With these, a test knows the bags without peeking: in each party, one holds the next one's.
pub data LoadedDice { seed: Int = 1, bags: Deal = :in_order }

pub LoadedDice is Luck {
  fn crowd_seed(self) -> Int { @seed }
  fn deal(self) -> Deal { @bags }
}

// Sound needs a real browser, which is slower, so a test has to ask for it.
pub fn begin(shift: Shift, with_sound: Bool = false) -> BrowserTab {
  tab = open_tab("/")
  tab.set_frame_rate(5)
  tab.click(css("[data-shift={shift.name}]"))
  if not with_sound { tab.click("Mute") }
  tab
}

// Those in sight, in order of arrival.
pub fn names(tab: BrowserTab) -> List<Text> { tab.texts(css(".name-plate text:last-child")) }

pub fn tap(tab: BrowserTab, name: Str) { tab.press(name.first_bytes(1).lower_ascii()) }

pub fn tag(tab: BrowserTab, name: Str) -> Text { tab.texts(css("[data-name={name}] .tag"))[0] }

// Where a traveler stands, as in "120.0 300.5".
pub fn place(tab: BrowserTab, name: Str) -> Text {
  transform = tab.attribute(css("[data-name={name}]"), "transform") else panic("it has no place")
  transform.replace("translate(", "").replace(")", "")
}

pub fn feet(tab: BrowserTab, name: Str) -> (F64, F64) {
  [x, y] = place(tab, name).words().list().filter_map(word => word.to_float())
    else panic("it isn't a point")
  (x, y)
}

// Sends one traveler at another, and waits for the apology.
pub fn bump(tab: BrowserTab, mover: Str, other: Str) {
  tab.press("shift+{mover.first_bytes(1).lower_ascii()}")
  tap(tab, other)
  expect becomes_true(8s, () => tab.count(css(".order")) == 0)
}

pub fn nearest_to_the_vent(tab: BrowserTab) -> Text {
  names(tab).sorted_by(name => (feet(tab, name).0 - 270.0).hypot(feet(tab, name).1 - 410.0))[0]
}

// Sends whoever is nearest to the first vent, since they can get there without a bump.
pub fn send_to_the_vent(tab: BrowserTab) -> Text {
  first = nearest_to_the_vent(tab)
  tab.press("shift+{first.first_bytes(1).lower_ascii()}")
  tab.point_at(css(".concourse"), 270.0, 410.0)
  tab.pointer_down()
  tab.pointer_up()
  first
}

fn is_finished(tab: BrowserTab) -> Bool { tab.count(css(".montage")) == 1 }

pub fn follow_hints(tab: BrowserTab) {
  while not is_finished(tab) {
    prompt = tab.texts(css(".prompt"))[0]
    match prompt.split(' ').list() {
      ["Tap", name, ..] => tap(tab, name)
      ["Drag", mover, "into", other, ..] => bump(tab, mover, other)
      else => {}
    }

    wait(1s)
  }
}

pub fn hurry_to_the_end(tab: BrowserTab) {
  while not is_finished(tab) {
    if tab.attribute("Hurry", "aria-pressed") != "true" { tab.click("Hurry") }
    wait(2s)
  }
}
