// People have links to districts and marks saved on them, so a link must keep its meaning. If a
// test here fails, don't update it: give the changed generator a weather with a new name.
import codec
import sha256
import test_tabs { css }
import ./district { District, Street }
import ./generator { Weather }
import ./levels { Level }
import ./test_helpers/playing { drawing, open_level }
import ./test_helpers/puzzles { first_sketch }

fn linked(slug: Str) -> District {
  (Level.from_slug(slug) else panic("no such level")).puzzle().district
}

// Writes a district as sketch.stet reads it.
fn sketch_of(district: District) -> Text {
  var rows = List<Text>()
  for row in 0..district.side {
    words = district.lots[row * district.side..(row + 1) * district.side].map(lot => match lot {
      :paving => "."
      :building => "#"
      :station => "S"
      :person(number) => "{number}"
    })

    rows.push("{words.join(" ")} {sign_on(district, :row(row)) else ""}".trim())
  }

  rows.push(List.filled_by(district.side, at => sign_on(district, :column(at)) else "-").join(" "))
  rows.join(" / ")
}

fn sign_on(district: District, street: Street) -> Text? {
  district.signs.first_where(sign => sign.street == street).map(sign => "={sign.awnings}")
}

fn fingerprint(slug: Str) -> Text { codec.hex(sha256.sha256(sketch_of(linked(slug)))[..3]) }

test "each weather's first link gives the district that it always has" {
  set_time_limit(120s)
  weather = each(Weather.all)
  expect sketch_of(linked("{weather.name}-1")) == first_sketch(weather)
}

test "each weather's next nine links, and its last, give the districts that they always have" {
  set_time_limit(120s)
  (weather, pinned) = each(
    ("drizzle", "792d70 51d258 5a08d9 8f6428 769214 aa4426 896bd6 e7edcf 6bcbbf 2258b8"),
    ("shower", "f21839 9401ca af9387 d98652 23abca 865a47 7acc22 a53911 f0b50f b4fa5d"),
    ("downpour", "3ebec9 5f02be 9c2d3a 3ad470 212f12 a49ca5 6f6b4d 93b433 2278a8 5f6882"),
    ("cloudburst", "26f303 a880ef d27e3b d9388f 3452c3 1d27d8 f144da aee9b1 7b65d2 0887b0"),
  )

  numbers = [2, 3, 4, 5, 6, 7, 8, 9, 10, 999_999]
  expect numbers.map(number => fingerprint("{weather}-{number}")).join(" ") == pinned
}

test "each lesson's link gives the district that it always has" {
  expect [1, 2, 3, 4, 5].map(number => fingerprint("lesson-{number}")).join(" ")
    == "e0ac40 2e6b16 1e5ed8 bdb48d ffa98e"
}

// The tests above run as native code, and the page runs the generator as Wasm.
test "the page draws the same district for the largest link" with test_tabs {
  set_time_limit(120s)
  tab = open_level("cloudburst-1")
  expect drawing(tab) == ".p..#p.#/.p.p.pp#/p......./.p...p.#/p..p..p#/..p.#..p/..#...#p/pp#.#+S."
  expect tab.texts(css(".crowd text")).join(" ") == "3 3 3 2 2 2 4 4 1 4 1 1 2 1 1 3 3 0"
  streets = ["Draper", "Ginger", "Honey", "First", "Second", "Fourth"]
  counts = streets.flat_map(street => tab.texts(css(".sign[aria-label^={street}]")))
  expect counts.join(" ") == "5 2 1 3 3 1" and tab.count(css(".sign")) == streets.size
  expect tab.texts(css(".initial")).join("") == "ABCDEFGH12345678"
}
