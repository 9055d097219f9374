import test_tabs { css, open_tab }
import ./playing { begin, follow_hints, hurry_to_the_end }

with test_tabs

test "the best score outlasts a worse one and a reload" {
  tab = begin(:dawn)
  follow_hints(tab)
  tab.click("Play again")
  hurry_to_the_end(tab)
  expect tab.texts(css(".stars")) == ["☆☆☆"]

  tab.reload()
  expect tab.texts(css(".record"))
    == ["★★★ Best: 7 of 7", "12 travelers", "16 travelers", "24 travelers"]
}

test "scores that can't be read are ignored" {
  tab = open_tab("/")
  tab.store(:local, "wrong-bag", `{"best": {"dawn": -1}}`)
  tab.reload()
  expect tab.texts(css(".record"))[0] == "7 travelers"
}

test "the sound stays off after a reload" {
  tab = begin(:dawn, with_sound: true)
  tab.click("Mute")
  tab.reload()
  tab.click(css("[data-shift=noon]"))
  expect tab.is_visible("Unmute")
}
