import test_tabs { css, wait }
import ../luck { Luck }
import ../playing { LoadedDice, begin, line_in, names, place, tap }

with test_tabs, Luck = LoadedDice {}

test "the first shift's hints lead along a thread, and can be turned off" {
  tab = begin(:dawn)
  [a, b, _] = names(tab) else panic("three start")
  tap(tab, a)
  expect tab.has_text(css(".prompt"), "Tap {b} to peek")
  expect tab.attribute(css(".hint g"), "transform") == "translate({place(tab, b)})"

  tab.press("?")
  expect tab.has_text(css(".prompt"), "Tap a traveler") and tab.count(css(".hint g")) == 0
}

test "the hint moves to a more urgent loop only once that's known" {
  tab = begin(:morning)
  everyone = names(tab)
  platforms = tab.texts(css(".name-plate .platform"))

  // Only the party of four has anyone for the first train.
  expect platforms[..4].has("1") and not platforms[4..].has("1")
  tab.click("Hint")
  for name in everyone[2..] { tap(tab, name) }
  expect everyone[4..].all(name => tab.has_text(css(".prompt"), name))

  wait(4.6s)
  for name in everyone[..2] { tap(tab, name) }
  at = platforms.find("1") else panic("that was checked above")
  (mover, urgent) = (everyone[(at + 3) % 4], everyone[at])
  expect tab.texts(css(".prompt"))
    == ["Drag {mover} into {urgent} to split the known loop that departs first, from platform 1."]

  // Someone stands between them.
  way = line_in(tab, ".hint")
  expect way.size == 4 and [way[0], way[3]] == [place(tab, mover), place(tab, urgent)]
}

test "once a traveler's own bag has left, the hint has them hand over the one that they hold" {
  tab = begin(:dawn)
  [a, b, c] = names(tab) else panic("three start")
  expect tab.texts(css(".name-plate .platform")) == ["3", "1", "2"]
  for name in [a, b, c] { tap(tab, name) }

  // The second of them leaves with the third one's bag, and the third has the first one's.
  wait(86s)
  expect not names(tab).has(b)
  expect tab.texts(css(".prompt"))
    == ["Drag {c} into {a} to split the known loop that departs first, from platform 2."]
  expect tab.attribute(css(".hint .core"), "d") == "M {place(tab, c)} L {place(tab, a)}"
}
