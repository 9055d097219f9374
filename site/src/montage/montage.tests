import test_tabs { BrowserTab, css, wait }
import ../luck { Luck }
import ../playing { LoadedDice, begin, bump, follow_hints, hurry_to_the_end, names }

with test_tabs, Luck = LoadedDice {}

test "doing as the hints say wins the first shift in the fewest bumps" {
  tab = begin(:dawn)
  follow_hints(tab)

  // A loop of three takes two bumps, and a loop of four takes three.
  expect tab.texts(css(".score")) == ["7 of 7 unpacked their own bag, after 5 bumps."]
  expect tab.is_focused(css("h1", text: "Everyone has the right bag!"))
  expect tab.texts(css(".stars")) == ["★★★"]

  tab.click("Next shift")
  expect tab.texts(css(".reunited")) == ["0 of 12"]
}

test "everybody unpacks the bag that they really left with, read or not" {
  tab = begin(:dawn)
  [a, b, c] = names(tab) else panic("three start")
  bump(tab, a, b)
  wait(31s)
  [_, _, _, d, e, f, g] = names(tab) else panic("four more arrive")
  hurry_to_the_end(tab)

  expect tab.texts(css(".score")) == ["1 of 7 unpacked their own bag, after 1 bump."]
  expect tab.texts(css(".everybody .right strong")) == [b]
  (listed, contents) = (tab.texts(css(".everybody strong")), tab.texts(css(".contents")))
  for (traveler, owner) in [(a, c), (c, a), (d, e), (e, f), (f, g), (g, d)] {
    expect listed.find(traveler) is some(row) and contents[row].starts_with("{owner}'s ")
  }
}

fn icon_in(tab: BrowserTab, selector: Str) -> Text {
  tab.attribute(css("{selector} path:first-of-type"), "d") else panic("there's no icon")
}

test "the postcards go by in turn, until one is chosen" {
  tab = begin(:dawn)
  hurry_to_the_end(tab)
  (listed, contents) = (tab.texts(css(".everybody strong")), tab.texts(css(".contents")))
  for row in [0, 1, 2, 3, 4, 5, 6, 0] {
    expect tab.has_text(css(".setup"), "{listed[row]} went to")
    expect tab.texts(css(".reveal")) == ["{contents[row]}."]
    expect icon_in(tab, ".prize") == icon_in(tab, ".everybody [aria-pressed=true]")
    wait(5s)
  }

  tab.click("Previous postcard")
  tab.click("Previous postcard")
  wait(12s)
  expect tab.has_text(css(".setup"), "{listed[6]} went to Far Enough")
}
