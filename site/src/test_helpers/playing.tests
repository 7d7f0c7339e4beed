// Helpers for the page's tests.
import test_tabs { BrowserTab, becomes_true, css, open_tab }

pub const bad_link_notice = "That link doesn't name a puzzle, so here's another."

pub fn open_level(slug: Str) -> BrowserTab {
  tab = open_tab("/?play={slug}")
  wait_for_map(tab)
  tab
}

pub fn wait_for_map(tab: BrowserTab) {
  expect becomes_true(30s, () => tab.count(css(".board")) == 1)
}

// Chooses a link in Puzzles, by keys.
pub fn go_to(tab: BrowserTab, name: Str) {
  tab.press_in("Puzzles", "enter")
  tab.press_in(name, "enter")
}

// The button for a cell such as "B3".
pub fn cell(name: Str) -> Text { css("button[aria-label^='{name}:']") }

pub fn click_cells(tab: BrowserTab, names: Str) {
  for name in names.split(' ') { tab.click(cell(name)) }
}

// What the drawing shows on each cell. A person is `p`, or `!` if they're red and `+` if green.
pub fn drawing(tab: BrowserTab) -> Text {
  symbols = [
    (".canopy", "A"), (".puddle", "o"), (".cobbles", "."), (".building", "#"), (".station", "S"),
    ("[data-verdict=possible]", "p"), ("[data-verdict=broken]", "!"), ("[data-verdict=met]", "+"),
  ]

  side = tab.count(css(".initial")) / 2
  var picture = ""
  for at in 0..side * side {
    if at > 0 and at % side == 0 { picture.add("/") }
    for (selector, symbol) in symbols {
      if tab.count(css("[data-cell='{at}'] {selector}")) > 0 { picture.add(symbol) }
    }
  }

  picture
}

// The numbers of the levels that are ticked in Puzzles.
pub fn ticks(tab: BrowserTab) -> List<Text> {
  tab.click("Puzzles")
  solved = tab.texts(css("a.solved"))
  tab.press("escape")
  solved
}

// The shape on the badge of the clue that a selector picks.
pub fn badge(tab: BrowserTab, clue: Str) -> Text {
  if tab.count(css("{clue} .stamp")) == 0 { return "none" }
  match tab.attribute(css("{clue} .stamp path"), "d") else "" {
    "M-5 0l4 4l6-8" => "tick"
    "M0-6v6m0 5v.5" => "exclamation"
    else => panic("an unknown badge")
  }
}
