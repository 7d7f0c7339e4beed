// Helpers that write drafts as text, and make them at random.
import random { Rng }
import ../draft { Draft, DraftSide, Plot, street_at }
import ../names { cell_name, street_initial }

pub table plot_for(symbol: u8) -> Plot {
  'A'  => :awning
  '#'  => :building
  'P'  => :person
  'S'  => :station
  else => :open
}

// Reads a picture such as "P#../A##./AAA./##S#", which has the rows from the top. `signs` names
// streets, as in "4BC".
pub fn draft_from(picture: Str, signs: Str = "") -> Draft {
  plots = picture.replace("/", "").bytes.map(symbol => plot_for(symbol))
  var draft = Draft(DraftSide.of(picture.split('/').list().size) else panic("bad size"))
  _ = draft.paint(plots.find(:station) else panic("no station"), :station)
  for cell, plot in plots { expect draft.paint(cell, plot) }
  for place in 0..draft.signs.size {
    if signs.contains(street_initial(street_at(draft.side, place))) { draft.toggle_sign(place) }
  }

  expect draft.plots == plots
  draft
}

pub fn names_of(draft: Draft, cells: [Int]) -> Text {
  cells.map(cell => cell_name(draft.plan(), cell)).join(" ")
}

// Each draft has its own mix, so that some are bare, some crowded and some cut up by buildings.
pub fn random_draft(side: DraftSide, edit rng: Rng) -> Draft {
  var draft = Draft(side)
  _ = draft.paint(rng.below(side * side), :station)
  for (plot, most) in [(Plot.building, 35), (Plot.awning, 70), (Plot.person, 70)] {
    percent = rng.below(most)
    for cell in 0..side * side {
      if draft.plots[cell] == :open and rng.below(100) < percent { _ = draft.paint(cell, plot) }
    }
  }

  percent_signed = rng.below(80)
  for place in 0..2 * side {
    if rng.below(100) < percent_signed { draft.toggle_sign(place) }
  }

  draft
}

// One long way home.
pub const snake = "P#...#SA/.#.#..#./.#..#.#./.##.#.#./.#..#.#./.#.#..#./.#.#.#../...#...#"

// A draft that's fair. Its link is written out, since people have links like it.
pub const fair_picture = ".AAP/PP.A/##.A/SA.."
pub const fair_signs = "4 B C"
pub const fair_link = "home-ppp2-43pp-xxpp-sppp-xxx1-x21x"

// What's said of any fair draft.
pub const fair_words = "Fair: one solution, and no guessing."
