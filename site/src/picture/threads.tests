import test_tabs { becomes_true, css, wait }
import ../luck { Luck }
import ../playing { LoadedDice, begin, click_at, feet, names, nearest_to_the_vent, place, tag, tap }
import ../rules/cast { Character }

with test_tabs, Luck = LoadedDice {}

test "nothing is shown until a peek, and then just that bag's thread" {
  tab = begin(:dawn)
  [a, b, c] = names(tab) else panic("three start")
  expect tab.count(css(".thread")) == 0 and tab.texts(css(".tag")) == ["?", "?", "?"]

  tap(tab, a)
  expect [tag(tab, a), tag(tab, b), tag(tab, c)] == [b.first_bytes(1), "?", "?"]
  expect tab.texts(css(".mix-ups li")) == ["{a} has {b}'s bag"]

  wait(6s)
  curve = tab.attribute(css(".thread.loose .yarn"), "d") else ""
  expect curve.starts_with("M {place(tab, a)} Q") and curve.ends_with(" {place(tab, b)}")

  (from, to) = (feet(tab, a), feet(tab, b))
  degrees = (to.1 - from.1).atan2(to.0 - from.0) * 57.2958
  expect (tab.attribute(css(".arrow"), "transform") else "").ends_with(
    "rotate({degrees.to_fixed(0)})"
  )
}

test "each closed loop has a color of its own, and the most urgent is listed first" {
  tab = begin(:morning)
  [a, b, c, d, e, f] = names(tab) else panic("six start")
  times = tab.texts(css(".name-plate .platform")).map(number => match number {
    "1" => "0:31"
    "2" => "0:51"
    "3" => "1:11"
    else => "1:31"
  })

  for name in [a, b, c, d] { tap(tab, name) }
  wait(4.6s)
  for name in [e, f] { tap(tab, name) }

  colors = [a, b, c, d, e, f].map(name => tab.attribute(css("[data-holder={name}]"), "stroke"))
  expect colors.count(color => color == colors[0]) == 4
    and colors[4] == colors[5]
    and colors[4] != colors[0]
  expect tab.count(css(".thread")) == 6 and tab.count(css(".thread.loose")) == 0

  rows = [
    (times[..4].sorted()[0], "{a} → {b} → {c} → {d} ↺"),
    (times[4..].sorted()[0], "{e} → {f} ↺"),
  ].sorted_by(row => row.0)
  expect tab.texts(css(".loop b")) == rows.map(row => copy row.0)
  expect tab.texts(css(".loop .members")) == rows.map(row => row.1)
}

test "a fifth peek has to wait" {
  tab = begin(:morning)
  everyone = names(tab)
  for name in everyone[..5] { tap(tab, name) }
  expect tab.name_of(css(".peeks")) == "0 left" and tag(tab, everyone[4]) == "?"
  wait(2.5s)
  expect tab.name_of(css(".peeks")) == "1 left"
}

test "a tag can't be read during a pause" {
  tab = begin(:dawn)
  first = names(tab)[0]
  tab.press("escape")
  tap(tab, first)
  tab.press("escape")
  expect tag(tab, first) == "?"
  tap(tab, first)
  expect tag(tab, first) != "?"
}

test "whoever the steam hides comes out of it with an unread tag" {
  tab = begin(:noon)
  wait(3s)
  first = nearest_to_the_vent(tab)
  tap(tab, first)
  tap(tab, first)
  click_at(tab, 270.0, 410.0)
  wait(2.4s)
  expect tag(tab, first) != "?" and tab.count(css(".thread")) == 1

  wait(1.6s)
  expect tab.count(css(".cloud.billowing")) == 1 and not names(tab).has(first)
  expect tab.count(css("[data-name={first}]")) == 0 and tab.count(css(".thread")) == 0
  wait(4s)
  expect tag(tab, first) == "?" and tab.count(css(".thread")) == 0
}

test "a thread follows someone who left with the wrong bag to their door" {
  tab = begin(:dawn)
  everyone = names(tab)
  at = tab.texts(css(".name-plate .platform")).find("1") else panic("each train has a passenger")
  for name in everyone { tap(tab, name) }
  wait(59s)
  expect tab.count(css(".urgent")) == 0
  wait(2s)
  expect tab.texts(css(".urgent .platform")) == ["1", "1"]

  wait(28s)
  expect tab.has_text(css(".mix-ups"), "{everyone[at]} (gone)")
  curve = tab.attribute(css("[data-holder={everyone[at]}] .yarn"), "d") else ""
  expect curve.starts_with("M 120.0 132.0 Q")
}

test "a new passenger has no name plate and answers to no key while they're in the street" {
  tab = begin(:dawn)
  inside = names(tab)
  expect becomes_true(31s, () => tab.count(css(".traveler")) == 7)
  expect names(tab) == inside
  for character in Character.all {
    if not inside.has(character.first_name) { tap(tab, character.first_name) }
  }

  expect tab.name_of(css(".peeks")) == "4 left" and tab.count(css(".tag.unread")) == 7
  wait(2s)
  tap(tab, names(tab)[6])
  expect tab.count(css(".tag.unread")) == 6
}
