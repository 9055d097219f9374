import test_tabs { BrowserTab, css, wait }
import ./playing { ada_and_bruno, ada_to_bruno, begin, bump, names, tag, tap }
import ./rules/deal { Deal }

with test_tabs

test "the order of the name plates doesn't tell a player whom to bump" {
  set_time_limit(120s)
  tab = begin(:dawn)
  var wins = 0
  for _ in 0..12 {
    [a, b, c] = names(tab) else panic("three start")
    bump(tab, a, b)
    bump(tab, a, c)
    for name in [a, b, c] { tap(tab, name) }
    if tab.texts(css(".reunited")) == ["3 of 7"] { wins += 1 }
    tab.click("Pause")
    tab.click("Start over")
  }

  // Three can be mixed up in two ways, so a blind guess wins half of the time.
  expect 3 <= wins <= 9
}

test "the first name plate's bag may be anybody else's" {
  tab = begin(:morning)
  var owners = Set<Int>()
  for _ in 0..30 {
    everyone = names(tab)
    tap(tab, everyone[0])
    initial = tag(tab, everyone[0])
    owners.add(everyone.find_where(name => name.starts_with(initial)) else panic("nobody owns it"))
    tab.click("Pause")
    tab.click("Start over")
  }

  expect owners == Set.of([1, 2, 3, 4, 5])
}

// Every shift has the same crowd, and the next of these deals.
type SameCrowd { deals: List<Deal>, seed: Int = 1 }

SameCrowd is Luck {
  fn crowd_seed(self) -> Int { @seed }
  fn deal(edit self) -> Deal { @deals.remove(0) }
}

// The page's words, and how each traveler, thread and hint is drawn.
fn look_at(tab: BrowserTab) -> List<Text?> {
  var seen: List<Text?> = [tab.screen(), "{tab.count(css("main *"))} elements"]
  for (part, attribute) in [
    (".hint g", "transform"), (".hint .core", "d"), (".bubble", "data-tone"),
  ] {
    if tab.count(css(part)) == 1 { seen.push(tab.attribute(css(part), attribute)) }
  }

  for name in names(tab) {
    traveler = "[data-name={name}]"
    seen.push(tab.attribute(css(traveler), "transform"))
    seen.push(tab.attribute(css(traveler), "class"))
    seen.push(tab.attribute(css("{traveler} .mouth"), "d"))
    seen.push(tab.attribute(css("[data-carrier={name}] .tag"), "class"))
    seen.push(tab.attribute(css("[data-carrier={name}] .tag path"), "fill"))
    if tab.count(css("[data-holder={name}]")) == 1 {
      seen.push(tab.attribute(css("[data-holder={name}]"), "stroke"))
      seen.push(tab.attribute(css("[data-holder={name}] .yarn"), "d"))
    }
  }

  seen
}

// Reads the first three tags, and then bumps two newcomers blindly, which gives one their own bag
// if the deal is in order. Returns all that was shown, and then what a peek at that newcomer finds.
fn watch_a_shift(browser: Str) -> (List<List<Text?>>, Text) {
  tab = begin(:dawn, browser: browser)
  var film: List<List<Text?>> = [look_at(tab)]
  wait(35s)
  [a, b, c, mover, newcomer, _, _] = names(tab) else panic("seven are here")
  for name in [a, b, c] {
    film.push(look_at(tab))
    tap(tab, name)
  }

  bump(tab, mover, newcomer)
  for _ in 0..5 {
    film.push(look_at(tab))
    wait(1s)
  }

  tap(tab, newcomer)
  found = tag(tab, newcomer)
  tab.close()
  (film, found)
}

// This deals the first three their bags in order too, but not the four who come later.
const other_deal = Deal.shuffled(1)

test "the page looks the same whatever is on the tags that haven't been read"
    with Luck = SameCrowd { deals: [:in_order, other_deal] } {
  set_time_limit(120s)
  (film, found) = watch_a_shift("one")
  (other_film, other_found) = watch_a_shift("other")
  for i, frame in film { expect frame == other_film[i] }
  expect found == "✓" and other_found != "✓"
}

// Returns all that's shown while Ada is offered as Bruno's holder, and then what his tag says.
fn watch_a_handover(browser: Str) -> (List<List<Text?>>, Text) {
  tab = begin(:morning, browser: browser)
  tab.click("Hint")
  wait(38s)
  tap(tab, "Ada")
  var film = List<List<Text?>>()
  for _ in 0..4 {
    expect tab.texts(css(".prompt")) == [ada_to_bruno]
    film.push(look_at(tab))
    wait(1s)
  }

  tap(tab, "Bruno")
  found = tag(tab, "Bruno")
  tab.close()
  (film, found)
}

test "a handover looks the same whether or not the owner has the holder's bag"
    with Luck = SameCrowd { deals: [:shuffled(23), :in_order], seed: ada_and_bruno.seed } {
  set_time_limit(120s)
  (film, found) = watch_a_handover("one")
  (other_film, other_found) = watch_a_handover("other")
  expect film == other_film
  expect (found, other_found) == ("A", "C")
}
