import test_tabs { BrowserTab, becomes_true, css, wait }
import ../luck { Luck }
import ../playing {
  LoadedDice, ada_and_bruno, ada_to_bruno, begin, bump, feet, line_in, names, place, send_to_spot,
  tag, tap,
}

with test_tabs, Luck = LoadedDice {}

test "the first shift's hints lead along a thread, and can be turned off" {
  tab = begin(:dawn)
  [a, b, _] = names(tab) else panic("three start")
  tap(tab, a)
  expect tab.has_text(css(".prompt"), "Tap {b} to peek")
  expect tab.attribute(css(".hint g"), "transform") == "translate({place(tab, b)})"

  tab.press("?")
  expect tab.has_text(css(".prompt"), "Tap a traveler") and tab.count(css(".hint g")) == 0
}

test "the hint moves to a more urgent loop only once that's known" {
  tab = begin(:morning)
  everyone = names(tab)
  platforms = tab.texts(css(".name-plate .platform"))

  // Only the party of four has anyone for the first train.
  expect platforms[..4].has("1") and not platforms[4..].has("1")
  tab.click("Hint")
  for name in everyone[2..] { tap(tab, name) }
  expect everyone[4..].all(name => tab.has_text(css(".prompt"), name))

  wait(4.6s)
  for name in everyone[..2] { tap(tab, name) }
  at = platforms.find("1") else panic("that was checked above")
  (mover, urgent) = (everyone[(at + 3) % 4], everyone[at])
  expect tab.texts(css(".prompt"))
    == ["Drag {mover} into {urgent} to split the known loop that departs first, from platform 1."]

  // Someone stands between them.
  way = line_in(tab, ".hint")
  expect way.size == 4 and [way[0], way[3]] == [place(tab, mover), place(tab, urgent)]
}

test "once a traveler's own bag has left, the hint has them hand over the one that they hold" {
  tab = begin(:dawn)
  [a, b, c] = names(tab) else panic("three start")
  expect tab.texts(css(".name-plate .platform")) == ["3", "1", "2"]
  for name in [a, b, c] { tap(tab, name) }

  // The second of them leaves with the third one's bag, and the third has the first one's.
  wait(86s)
  expect not names(tab).has(b)
  expect tab.texts(css(".prompt"))
    == ["Drag {c} into {a} to split the known loop that departs first, from platform 2."]
  expect tab.attribute(css(".hint .core"), "d") == "M {place(tab, c)} L {place(tab, a)}"
}

fn shown(tab: BrowserTab) -> Text { tab.texts(css(".prompt"))[0] }

fn is_red(tab: BrowserTab, name: Str) -> Bool {
  tab.texts(css(".urgent text:last-child")).has(name)
}

test "the hint turns from a peek to a handover as the owner's name turns red, and only if it's on"
    with Luck = ada_and_bruno {
  tab = begin(:morning)
  tab.click("Hint")
  wait(30s)
  tap(tab, "Ada")
  while not is_red(tab, "Bruno") {
    expect shown(tab).starts_with("Tap Bruno to peek") and tab.count(css(".hint .core")) == 0
    wait(200ms)
  }

  expect tab.texts(css(".countdown"))[1] == "0:20" and shown(tab) == ada_to_bruno
  way = line_in(tab, ".hint")
  expect way[0] == place(tab, "Ada") and way.last() == place(tab, "Bruno")
  expect tab.attribute(css(".peeks"), "aria-label") == "4 left"

  tab.click("Hint")
  expect shown(tab).starts_with("Tap a traveler") and tab.count(css(".hint g")) == 0
}

test "doing as a handover says sends the owner off with their bag, with four peeks or none"
    with Luck = ada_and_bruno {
  tab = begin(:morning)
  tab.click("Hint")
  wait(40s)
  tap(tab, "Ada")
  peeks = each(4, 0)
  if peeks == 4 {
    wait(2.4s)
  } else {
    // None of these tags closes a loop.
    for name in ["Nell", "Sven", "Ivo"] { tap(tab, name) }
  }

  expect tab.attribute(css(".peeks"), "aria-label") == "{peeks} left"
  expect shown(tab) == ada_to_bruno
  bump(tab, "Ada", "Bruno")
  expect [tag(tab, "Ada"), tag(tab, "Bruno")] == ["?", "✓"]
  expect not shown(tab).contains("Bruno")
  expect becomes_true(8s, () => not names(tab).has("Bruno"))
}

test "handovers go by the owner's time and then the alphabet, and end at a whistle" {
  tab = begin(:dawn)
  wait(76s)
  expect names(tab) == ["Quinn", "Milo", "Otto", "Lola", "Rosa", "Hana", "Femi"]
  expect tab.texts(css(".name-plate .platform")) == ["3", "1", "2", "2", "1", "4", "3"]
  tap(tab, "Milo")
  expect shown(tab) == "Drag Milo into Otto to hand over Otto's bag, for platform 2."
  tap(tab, "Femi")
  expect shown(tab) == "Drag Femi into Lola to hand over Lola's bag, for platform 2."
  tap(tab, "Quinn")
  expect shown(tab) == "Drag Quinn into Milo to hand over Milo's bag, for platform 1."
  wait(4.4s)
  expect names(tab).has("Milo")
  expect shown(tab) == "Drag Femi into Lola to hand over Lola's bag, for platform 2."
}

test "with every tag in sight read, a handover is offered though the name isn't red"
    with Luck = ada_and_bruno {
  tab = begin(:dawn)
  wait(99s)
  expect names(tab) == ["Ada", "Vera", "Sven"]
  for name in ["Vera", "Sven"] { tap(tab, name) }
  expect shown(tab).starts_with("Tap Ada to peek")
  tap(tab, "Ada")
  expect not is_red(tab, "Sven")
  expect shown(tab) == "Drag Vera into Sven to hand over Sven's bag, for platform 4."
}

test "a handover's way bends round someone in between, and with no way round it names them"
    with Luck = ada_and_bruno {
  set_time_limit(120s)
  tab = begin(:morning)
  tab.click("Hint")
  wait(15.4s)
  tap(tab, "Bruno")
  offer = "Drag Bruno into Cleo to hand over Cleo's bag, for platform 1."
  expect shown(tab) == offer and line_in(tab, ".hint").size == 2

  (from, to) = (feet(tab, "Bruno"), feet(tab, "Cleo"))
  send_to_spot(tab, "Ada", (from.0 + to.0) / 2.0, (from.1 + to.1) / 2.0)
  wait(1s)
  expect shown(tab) == offer and line_in(tab, ".hint").size > 2

  send_to_spot(tab, "Cleo", 45.0, 580.0)
  wait(400ms)
  send_to_spot(tab, "Ada", 80.0, 548.0)
  wait(2.4s)
  expect shown(tab) == "{offer} Ada is in the way."
  expect line_in(tab, ".hint") == [place(tab, "Bruno"), "45.0 580.0"]
}
