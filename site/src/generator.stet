// Makes districts from a seed. It only proposes them: Puzzle.of decides whether one is fit to play.
import random { Rng }
import ./district { Direction, District, Lot, Side, Sign, Street }
import ./forecast { Forecast }
import ./marks { blank_marks, count_undecided }
import ./solver { Method, deduce_all }

// The difficulties. A district keeps `signs` of its signs, or more if it can't do without them.
pub table Weather | title: Str   | side: Side | buildings: Int | signs: Int | has_relays: Bool {
  drizzle         | "Drizzle"    | 5          | 3              | 4          | false
  shower          | "Shower"     | 6          | 5              | 4          | false
  downpour        | "Downpour"   | 7          | 7              | 5          | true
  cloudburst      | "Cloudburst" | 8          | 10             | 6          | true
}

const candidate_count = 8
const percent_covered = 45

// The same weather and number always give the same district, so that a link can name one.
export fn generate(weather: Weather, number: Int) -> District {
  var rng = random.stream(number, Int(weather))
  var candidates = List<District>()
  for _ in 0..candidate_count { candidates.push(candidate(weather, edit rng)) }
  candidates.min_by(district => dullness(district)) else panic("there are no candidates")
}

// The puzzle is about routes. So a good one has few clues, gives little away to counting alone,
// and, if it may, leaves much that takes a comparison of two people.
fn dullness(district: District) -> Int {
  clues = district.people().size + 3 * district.signs.size
  given_away = left_undecided(district, []) - left_undecided(district, [:counting])
  clues + given_away - left_undecided(district, [:counting, :routes]) / 2
}

fn candidate(weather: Weather, edit rng: Rng) -> District {
  var district = street_plan(weather, edit rng)
  add_every_clue(edit district, arcades(district, edit rng))
  thin_signs(edit district, weather, edit rng)
  thin_crowd(edit district, weather, edit rng)
  district
}

// A station in the bottom row, beside the railway, and some buildings, which never wall a cell in.
fn street_plan(weather: Weather, edit rng: Rng) -> District {
  side = weather.side
  var district = District { side, lots: List.filled(side * side, Lot.paving), signs: [] }
  district.lots[(side - 1) * side + rng.below(side)] = :station
  for cell in shuffled_cells(district, edit rng) {
    if district.lots[cell] == :station { continue }
    if district.lots.count(lot => lot == :building) == weather.buildings { break }
    district.lots[cell] = :building
    if not is_connected(district) { district.lots[cell] = :paving }
  }

  district
}

fn is_connected(district: District) -> Bool {
  forecast = Forecast(district, List.filled(district.lots.size, false))
  district.cells()
    .all(cell => district.lots[cell] == :building or forecast.least_soaking(cell) is not none)
}

// Awnings come in short straight runs, which make a detour worth taking.
fn arcades(district: District, edit rng: Rng) -> List<Bool> {
  wanted = district.lots.count(lot => lot == :paving) * percent_covered / 100
  var awnings = List.filled(district.lots.size, false)
  for start in shuffled_cells(district, edit rng) {
    if awnings.count(is_covered => is_covered) >= wanted { break }
    direction = Direction.all[rng.below(Direction.all.size)]
    var cell = start
    for _ in 0..rng.between(1, 3) {
      if district.lots[cell] != :paving or covered_neighbors(district, awnings, cell) > 1 { break }
      awnings[cell] = true
      cell = district.step(cell, direction) else break
    }
  }

  awnings
}

// An awning with two covered neighbors may close a dry loop, about which no number can tell.
fn covered_neighbors(district: District, awnings: [Bool], cell: Int) -> Int {
  Direction.all.count(
    way => district.step(cell, way) is some(next) and district.rain_on(next, awnings) == 0
  )
}

// Puts a person on every open cell and a sign on every street, which gives the answer away.
fn add_every_clue(edit district: District, awnings: [Bool]) {
  forecast = Forecast(district, awnings)
  for cell in district.cells() {
    if district.lots[cell] != :paving or awnings[cell] { continue }
    district.lots[cell] = :person(forecast.least_soaking(cell) else panic("a cell is walled in"))
  }

  for index in 0..district.side {
    for street in [Street.row(index), :column(index)] {
      district.signs.push(Sign { street, awnings: district.awnings_on(street, awnings) })
    }
  }
}

fn thin_signs(edit district: District, weather: Weather, edit rng: Rng) {
  rng.shuffle(edit district.signs)
  for at in reverse 0..district.signs.size {
    if district.signs.size <= weather.signs { break }
    sign = district.signs.remove(at)
    if not can_be_deduced(district, weather) { district.signs.push(sign) }
  }
}

fn thin_crowd(edit district: District, weather: Weather, edit rng: Rng) {
  for cell in shuffled_cells(district, edit rng) {
    :person(number) = district.lots[cell] else continue
    district.lots[cell] = :paving
    if not can_be_deduced(district, weather) { district.lots[cell] = :person(number) }
  }
}

fn can_be_deduced(district: District, weather: Weather) -> Bool {
  // Relays decide every cell that routes do, so there's no need to try both.
  left_undecided(district, [:counting, if weather.has_relays { :relays } else { :routes }]) == 0
}

fn left_undecided(district: District, methods: [Method]) -> Int {
  var marks = blank_marks(district)
  deduce_all(district, edit marks, methods)
  count_undecided(district, marks)
}

fn shuffled_cells(district: District, edit rng: Rng) -> List<Int> {
  var cells = district.cells()
  rng.shuffle(edit cells)
  cells
}
