// Helpers for the tests of the page at ?make.
import test_tabs { BrowserTab, css }
import ./playing { drawing }

// The draft that's drawn, as the ticket writes one.
pub fn picture(tab: BrowserTab) -> Text {
  drawing(tab).replace("p", "P").replace("o", ".")
}

// Starts a draft of this picture's size, and paints it by keys.
pub fn draw(tab: BrowserTab, wanted: Str) {
  side = wanted.split('/').list().size
  tab.click("{side} × {side}")
  if tab.is_enabled("Start over") { tab.click("Start over") }
  symbols = wanted.replace("/", "")
  for (symbol, key) in [('S', "s"), ('#', "b"), ('A', "a"), ('P', "p")] {
    for at, painted in symbols.bytes {
      if Char(painted) == symbol { tab.press_in(css("#cell-{at}"), key) }
    }
  }

  expect picture(tab) == wanted
}

// The people's numbers, in reading order.
pub fn numbers(tab: BrowserTab) -> Text { tab.texts(css(".crowd text")).join(" ") }

pub fn remark(tab: BrowserTab) -> Text { tab.texts(css(".remark")).join("") }
