import ./draft { Draft }
import ./names { person_name }
import ./puzzle { Puzzle }
import ./sketch { district_from }

test "every small district is a puzzle" (number: u32) {
  var rng = random.new(number)
  expect Puzzle.of(candidate(:drizzle, edit rng)) is not none
}

test "each weather gives a puzzle of its size, with people, and signs on only some streets" {
  set_time_limit(120s)
  weather = each(Weather.all)
  district = generate(weather, 1)
  expect Puzzle.of(district) is not none
  expect district.side == weather.side
  expect district.lots.count(lot => lot == :station) == 1
  expect district.lots.count(lot => lot is :person(_)) >= 3
  expect 1 <= district.signs.size < 2 * district.side
}

// The map has room for one sign on a street, and a nudge tells people apart by their names.
test "any candidate is a puzzle that the page can show" (weather: Weather, seed: u32) {
  set_time_limit(120s)
  var rng = random.new(seed)
  district = candidate(weather, edit rng)
  puzzle = Puzzle.of(district) else panic("it isn't a puzzle")
  expect Draft.of(district, puzzle.answer) is not none  // So it can be remixed.
  expect Set.of(district.signs.map(sign => sign.street)).size == district.signs.size

  names = district.people().map(cell => person_name(district, cell))
  expect 0 < names.size == Set.of(names).size
}

// People have links to these and marks saved on them, so a change to the generator has a cost.
test "a number always gives the same district" {
  first = district_from(". . . . 3 / . # 1 . . / . . . . 2 / 1 1 . . # / # 1 . S .")
  expect generate(:drizzle, 1).lots == first.lots
  expect generate(:drizzle, 2) != generate(:drizzle, 1)
}
