// Helpers for the page tests, which know only what the page shows.
import test_tabs { BrowserTab, css, open_tab }
import ./rules/shift { Shift }

pub fn begin(shift: Shift) -> BrowserTab {
  tab = open_tab("/")
  tab.set_frame_rate(5)
  tab.click(css("[data-shift={shift.name}]"))
  tab
}
