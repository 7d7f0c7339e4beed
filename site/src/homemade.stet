// A puzzle that came in a link, which anyone may have written.
import ./draft { Draft }
import ./fairness { plain_fault }
import ./forecast { Forecast }
import ./link { link_to, read_link }
import ./puzzle { Puzzle }

// Gives none unless the district could have been drawn here, and would have been called fair.
pub fn homemade_puzzle(link: Str) -> Puzzle? {
  claim if result is some(puzzle) {
    link_to(puzzle.district) == link
      and 4 <= puzzle.district.side <= 8
      and puzzle.district.lots.count(lot => lot == :station) == 1
      and 1 <= puzzle.district.lots.count(lot => lot is :person(_)) <= 26
      and puzzle.answer.has(true)
  }

  district = try read_link(link)

  // The solver takes it for granted that everyone can get home.
  forecast = Forecast(district, List.filled(district.lots.size, false))
  if district.people().any(cell => forecast.least_soaking(cell) is none) { return none }

  puzzle = try Puzzle.of(district)
  if plain_fault(try Draft.of(district, puzzle.answer)) is none { puzzle } else { none }
}
