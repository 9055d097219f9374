// Whom a point of the picture means.
import test_tabs { BrowserTab, css, wait }
import ../luck { Luck }
import ../playing {
  LoadedDice, begin, begin_by_touch, click_at, line_in, place, read_the_row, row_of_three, tag,
  touch_at,
}

with test_tabs, Luck = LoadedDice {}

const rush = LoadedDice { seed: 5, bags: :shuffled(5) }

// Xavi stands at about (665, 403), just behind Cleo at (679, 450).
fn huddle() -> BrowserTab {
  tab = begin(:evening)
  tab.resize(1280, 800)
  wait(54s)
  tab
}

test "in a huddle, a click or a drag on a name or a face takes that traveler" with Luck = rush {
  set_time_limit(120s)
  tab = huddle()
  for (x, y, name, news) in [
    (673.0, 424.0, "Xavi", "Xavi has Vera's bag."),
    (679.0, 401.0, "Cleo", "Cleo has Juno's bag."),
  ] {
    click_at(tab, x, y)
    expect tab.texts(css(".news")) == [news]

    tab.pointer_down()
    tab.point_at(css(".concourse"), 480.0, 160.0)
    tab.pointer_up()
    expect tab.attribute(css(".order .core[d^='M {place(tab, name)}']"), "d") is not none
  }
}

// The row on a phone, with every tag read and Wen picked.
fn wen_is_picked() -> BrowserTab {
  tab = begin_by_touch(:dawn, 390, 750)
  _ = read_the_row(tab)
  touch_at(tab, 848.0, 296.0)
  expect tab.count(css("[data-over=Kofi] .splits")) == 1
  tab
}

test "on a phone, either end of a name plate or the top of a mark takes the way round"
    with Luck = row_of_three {
  set_time_limit(120s)
  tab = wen_is_picked()
  (x, y) = each((90.0, 430.0), (125.0, 474.0), (54.0, 474.0), (90.0, 372.0))
  touch_at(tab, x, y)
  while tab.count(css(".order")) > 0 { wait(200ms) }
  expect tab.texts(css(".news")) == ["Wen bumped into Kofi. Kofi has the right bag!"]
}

test "on a phone, the end of a name reads its tag" with Luck = row_of_three {
  tab = begin_by_touch(:dawn, 390, 750)
  touch_at(tab, 125.0, 474.0)
  expect tag(tab, "Kofi") == "E"
}

test "on a phone, the bare floor is still a spot to go straight to" with Luck = row_of_three {
  tab = wen_is_picked()
  touch_at(tab, 700.0, 540.0)
  expect line_in(tab, ".order") == [place(tab, "Wen"), "700.0 540.0"]
}
