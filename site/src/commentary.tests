import random
import test_tabs { css, wait }
import ./luck { Luck }
import ./playing { LoadedDice, begin, bump, names, pick, row_of_three, send_to_the_vent, tag, tap }

with test_tabs, Luck = LoadedDice {}

test "a peek is read out, and its bubble soon goes" {
  tab = begin(:dawn)
  [a, b, _] = names(tab) else panic("three start")
  tap(tab, a)
  expect tab.texts(css(".news")) == ["{a} has {b}'s bag."]
  expect tab.texts(css(".remarks .bubble")) == ["It's {b}'s!"]
  wait(2s)
  expect tab.count(css(".remarks .bubble")) == 0
}

test "a lucky blind bump isn't given away until its tag is read" {
  tab = begin(:dawn)
  [a, b, _] = names(tab) else panic("three start")
  bump(tab, a, b)
  expect tab.texts(css(".news")) == ["{a} bumped into {b}. They swapped bags."]
  expect tab.texts(css(".tag")) == ["?", "?", "?"] and tab.texts(css(".reunited")) == ["0 of 7"]

  tap(tab, b)
  expect tab.texts(css(".news")) == ["{b} has the right bag."]
  expect tab.texts(css(".reunited")) == ["1 of 7"]
}

test "a refused peek says why, and nothing that was said carries over to a new shift" {
  tab = begin(:evening)
  for name in names(tab)[5..] { tap(tab, name) }
  expect tab.has_text(css(".news"), "You're out of peeks.")

  tab.click("Pause")
  tab.click("Start over")
  expect tab.count(css(".remarks .bubble")) == 0
  expect tab.texts(css(".news")) == ["Rush Hour. All of it, all at once."]
}

test "a bubble goes into the steam with its speaker" {
  tab = begin(:noon)
  wait(3s)
  first = send_to_the_vent(tab)
  wait(2.4s)
  tap(tab, first)
  expect tab.count(css(".remarks .bubble")) == 1
  wait(1s)
  expect not names(tab).has(first) and tab.count(css(".remarks .bubble")) == 0
}

test "a bubble stops naming a bag once a bump that's only heard has taken it"
    with Luck = LoadedDice { seed: 0 } {
  tab = begin(:noon)
  wait(5.9s)
  [other, _, _, _, mover, _, _] = names(tab) else panic("seven start")
  tap(tab, mover)
  expect tab.count(css(".remarks .bubble")) == 1
  bump(tab, mover, other)
  expect tab.texts(css(".news")) == ["Somebody out of sight says sorry."] and tag(tab, mover) == "?"
  expect tab.texts(css(".remarks .bubble")).is_empty()
}

test "a bump across a loop of four is announced as a split" {
  tab = begin(:dawn)
  wait(36s)
  [_, _, _, a, b, c, d] = names(tab) else panic("seven are here")
  for name in [a, b, c, d] { tap(tab, name) }
  bump(tab, a, c)
  expect tab.texts(css(".news")) == ["{a} bumped into {c}. That split a loop in two."]
  expect tab.texts(css(".loop .members")).sorted() == ["{a} → {d} ↺", "{b} → {c} ↺"].sorted()
}

test "new passengers and whistles are announced" with Luck = row_of_three {
  tab = begin(:dawn)
  wait(30.4s)
  expect tab.texts(css(".news")) == ["4 more passengers have arrived, all with the wrong bag."]
  wait(50s)
  expect tab.texts(css(".news")) == ["All aboard for Port Lemon, at platform 1!"]
}

// The tag on the bag that a bubble speaks of, if it speaks of one.
fn tag_named_in(bubble: Str) -> Text? {
  if bubble.ends_with("mine!") or bubble.ends_with("my bag!") { return "✓" }
  (try bubble.strip_prefix("It's ")).first_bytes(1)
}

test "a bubble names only a bag whose tag is showing, through shoves and steam" {
  set_time_limit(120s)
  tab = begin(:noon)
  var rng = random.new(each(0..3)), named_count = 0

  // A vent goes off every ten seconds, and each round of shoves comes just before.
  wait(5.9s)
  for _ in 0..7 {
    for _ in 0..4 {
      [mover, other] = rng.sample(names(tab), 2) else break
      tap(tab, mover)
      pick(tab, mover)
      tap(tab, other)
    }

    for _ in 0..10 {
      named = tab.texts(css(".remarks .bubble")).filter_map(bubble => tag_named_in(bubble))
      tags = tab.texts(css(".tag"))
      for one in named {
        expect named.count(it => it == one) <= tags.count(it => it == one)
      }

      named_count += named.size
      wait(200ms)
    }

    wait(8s)
  }

  expect named_count > 30
}
