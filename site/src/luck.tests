import test_tabs { css }
import ./playing { begin, bump, names, tag, tap }

with test_tabs

test "the order of the name plates doesn't tell a player whom to bump" {
  set_time_limit(120s)
  tab = begin(:dawn)
  var wins = 0
  for _ in 0..12 {
    [a, b, c] = names(tab) else panic("three start")
    bump(tab, a, b)
    bump(tab, a, c)
    for name in [a, b, c] { tap(tab, name) }
    if tab.texts(css(".reunited")) == ["3 of 7"] { wins += 1 }
    tab.click("Pause")
    tab.click("Start over")
  }

  // Three can be mixed up in two ways, so a blind guess wins half of the time.
  expect 3 <= wins <= 9
}

test "the first name plate's bag may be anybody else's" {
  tab = begin(:morning)
  var owners = Set<Int>()
  for _ in 0..30 {
    everyone = names(tab)
    tap(tab, everyone[0])
    initial = tag(tab, everyone[0])
    owners.add(everyone.find_where(name => name.starts_with(initial)) else panic("nobody owns it"))
    tab.click("Pause")
    tab.click("Start over")
  }

  expect owners == Set.of([1, 2, 3, 4, 5])
}
