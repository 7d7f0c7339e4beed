// Helpers for the tests of the page at ?make.
import test_tabs { BrowserTab, becomes_true, css, open_tab }
import ../draft { Draft, street_at }
import ../names { cell_name, street_initial }
import ./playing { drawing }

// The draft that's drawn, as a picture that `draft_from` could read.
pub fn picture(tab: BrowserTab) -> Text { drawing(tab).replace("p", "P").replace("o", ".") }

// Starts a draft of this picture's size, and paints it by keys.
pub fn draw(tab: BrowserTab, wanted: Str) {
  side = wanted.split('/').list().size
  tab.click("{side} × {side}")
  if tab.is_enabled("Start over") { tab.click("Start over") }
  symbols = wanted.replace("/", "")
  for (symbol, key) in [('S', "s"), ('#', "b"), ('A', "a"), ('P', "p")] {
    for at, painted in symbols.bytes {
      if Char(painted) == symbol { tab.press_in(css("#cell-{at}"), key) }
    }
  }

  expect picture(tab) == wanted
}

// The people's numbers, in reading order.
pub fn numbers(tab: BrowserTab) -> Text { tab.texts(css(".crowd text")).join(" ") }

// This waits for any search for a clue.
pub fn remark(tab: BrowserTab) -> Text {
  expect becomes_true(30s, () => not tab.is_visible("Looking for a clue…"))
  tab.texts(css(".remark[role=status]")).join("")
}

// The streets' initials, in the order of their signs' places.
fn initials(tab: BrowserTab) -> List<Text> {
  side = tab.count(css(".initial")) / 2
  List.filled_by(2 * side, place => street_initial(street_at(side, place)))
}

// Clicks the places of signs such as "4 B C".
pub fn click_signs(tab: BrowserTab, streets: Str) {
  for street in streets.split(' ') {
    tab.click(css("#sign-{initials(tab).find(street) else panic("no such street")}"))
  }
}

// Opens a tab at ?make, and draws this picture with signs on these streets.
pub fn open_draft(wanted: Str, streets: Str) -> BrowserTab {
  tab = open_tab("/?make")
  draw(tab, wanted)
  click_signs(tab, streets)
  tab
}

// The signs that are drawn, as in "4=1 B=2".
pub fn signs(tab: BrowserTab) -> Text {
  var drawn = List<Text>()
  for place, initial in initials(tab) {
    for count in tab.texts(css("[data-place='{place}'] .count")) { drawn.push("{initial}={count}") }
  }

  drawn.join(" ")
}

// What's said of the draft's fairness. This waits for a large draft to be judged.
pub fn fairness_of(tab: BrowserTab) -> Text {
  expect becomes_true(30s, () => not tab.is_visible("Checking…"))
  tab.texts(css(".verdict[role=status]")).join("")
}

// The cells that are ringed. They have to be the ones whose spoken labels say so.
pub fn rings(tab: BrowserTab) -> Text {
  plan = Draft(tab.count(css(".initial")) / 2).plan()
  ringed = plan.cells().filter(at => tab.count(css("[data-cell='{at}'] .ring")) == 1)
  expect tab.count(css(".cells [aria-label$='be worked out']")) == ringed.size
  expect ringed.all(at => tab.name_of(css("#cell-{at}")).ends_with(", can't be worked out"))
  ringed.map(at => cell_name(plan, at)).join(" ")
}

// What follows `?play=` in the link that shows. There's one just when the buttons for it are on.
pub fn link(tab: BrowserTab) -> Text? {
  is_shown = tab.count(css("input[aria-label=Link]")) == 1
  expect tab.is_enabled("Play it") == is_shown and tab.is_enabled("Copy link") == is_shown
  if is_shown { tab.value("Link").cut_text("/?play=").1 } else { none }
}
