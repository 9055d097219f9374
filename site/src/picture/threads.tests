import test_tabs { css, wait }
import ../playing { begin, names, place, tag, tap }

with test_tabs

test "nothing is shown until a peek, and then just that bag's thread" {
  tab = begin(:dawn)
  [a, b, c] = names(tab) else panic("three start")
  expect tab.count(css(".thread")) == 0 and tab.texts(css(".tag")) == ["?", "?", "?"]

  tap(tab, a)
  expect [tag(tab, a), tag(tab, b), tag(tab, c)] == [b.first_bytes(1), "?", "?"]
  expect tab.texts(css(".mix-ups li")) == ["{a} has {b}'s bag"]

  wait(6s)
  curve = tab.attribute(css(".thread.loose .yarn"), "d") else ""
  expect curve.starts_with("M {place(tab, a)} Q") and curve.ends_with(" {place(tab, b)}")
}

test "each closed loop has a color of its own, and the most urgent is listed first" {
  tab = begin(:morning)
  [a, b, c, d, e, f] = names(tab) else panic("six start")
  times = tab.texts(css(".name-plate .platform")).map(number => match number {
    "1" => "0:31"
    "2" => "0:51"
    "3" => "1:11"
    else => "1:31"
  })

  for name in [a, b, c, d] { tap(tab, name) }
  wait(4.6s)
  for name in [e, f] { tap(tab, name) }

  colors = [a, b, c, d, e, f].map(name => tab.attribute(css("[data-holder={name}]"), "stroke"))
  expect colors.count(color => color == colors[0]) == 4
    and colors[4] == colors[5]
    and colors[4] != colors[0]
  expect tab.count(css(".thread")) == 6 and tab.count(css(".thread.loose")) == 0

  rows = [
    (times[..4].sorted()[0], "{a} → {b} → {c} → {d} ↺"),
    (times[4..].sorted()[0], "{e} → {f} ↺"),
  ].sorted_by(row => row.0)
  expect tab.texts(css(".loop b")) == rows.map(row => copy row.0)
  expect tab.texts(css(".loop .members")) == rows.map(row => row.1)
}

test "a fifth peek has to wait" {
  tab = begin(:morning)
  everyone = names(tab)
  for name in everyone[..5] { tap(tab, name) }
  expect tab.name_of(css(".peeks")) == "0 left" and tag(tab, everyone[4]) == "?"
  wait(2.5s)
  expect tab.name_of(css(".peeks")) == "1 left"
}

test "a tag can't be read during a pause" {
  tab = begin(:dawn)
  first = names(tab)[0]
  tab.press("escape")
  tap(tab, first)
  tab.press("escape")
  expect tag(tab, first) == "?"
  tap(tab, first)
  expect tag(tab, first) != "?"
}
