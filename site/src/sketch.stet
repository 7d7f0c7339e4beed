// A way to write a district as text, for the lessons and the tests.
//
//     "2 . # =1 / . . . / # . S / - =2 -"
//
// Slashes separate the rows. `.` is paving, `#` a building, `S` the station and a number a person.
// `=1` after a row is its sign, and an extra row has the columns' signs, with `-` for none.
import ./district { District, Lot, Side, Sign }

// Sketches are only written in the source, so one that can't be read is a bug.
pub fn district_from(sketch: Str) -> District {
  rows = sketch.split('/').list().map(row => row.trim().split(' ').list())
  side = Side.of(rows[0].count(word => count_from(word) is none)) else panic("bad size")
  var lots = List<Lot>(), signs = List<Sign>()
  for row, words in rows {
    for column, word in words {
      if row < side and column < side {
        lots.push(lot_from(word))
      } else if count_from(word) is some(awnings) {
        signs.push(Sign { street: if row < side { :row(row) } else { :column(column) }, awnings })
      }
    }
  }

  District { side, lots, signs }
}

fn count_from(word: Str) -> Int? { (try word.strip_prefix("=")).to_int() }

fn lot_from(word: Str) -> Lot {
  match word {
    "." => :paving
    "#" => :building
    "S" => :station
    else => :person(word.to_int() else panic("unknown lot"))
  }
}
