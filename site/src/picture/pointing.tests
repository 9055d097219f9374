// Whom a point of the picture means.
import test_tabs { BrowserTab, css, wait }
import ../luck { Luck }
import ../playing { LoadedDice, begin, click_at, place }

with test_tabs, Luck = LoadedDice {}

const rush = LoadedDice { seed: 5, bags: :shuffled(5) }

// Xavi stands at about (665, 403), just behind Cleo at (679, 450).
fn huddle() -> BrowserTab {
  tab = begin(:evening)
  tab.resize(1280, 800)
  wait(54s)
  tab
}

test "in a huddle, a click or a drag on a name or a face takes that traveler" with Luck = rush {
  set_time_limit(120s)
  tab = huddle()
  for (x, y, name, news) in [
    (673.0, 424.0, "Xavi", "Xavi has Vera's bag."),
    (679.0, 401.0, "Cleo", "Cleo has Juno's bag."),
  ] {
    click_at(tab, x, y)
    expect tab.texts(css(".news")) == [news]

    tab.pointer_down()
    tab.point_at(css(".concourse"), 480.0, 160.0)
    tab.pointer_up()
    expect tab.attribute(css(".order .core[d^='M {place(tab, name)}']"), "d") is not none
  }
}
