// Reading what a screen shows.
import test_tabs { BrowserTab, css }

pub fn cells(tab: BrowserTab, column: Int, within: Str = "main") -> List<Text> {
  tab.texts(css("{within} tbody tr > :nth-child({column})"))
}

// The tab has to be 390 pixels wide.
pub fn expect_to_fit(tab: BrowserTab) {
  // A table clips a cell that's too wide, so nothing around it overflows.
  expect tab.bounding_boxes(css("h1, tbody td, tbody a")).all(box => box.x + box.width <= 390.0)
  for part in [
    "html",
    "main",
    "h1, h2, hgroup, hgroup p, .facts dd, .stats dt, label, .alert, .card, dialog[open]",
  ] {
    expect (tab.address(), part, tab.overflows_horizontally(css(part)))
      == (tab.address(), part, false)
  }
}

pub fn warns_of_good_check(tab: BrowserTab) -> Bool {
  tab.has_text(
    css("form"),
    "already has a good check on that day. If it came after the repair, record it again after this failure.",
  )
}
