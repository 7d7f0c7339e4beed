// Helpers that write marks as text, and give puzzles without the wait for the generator.
import ../generator { Weather }
import ../marks { Mark }
import ../puzzle { Puzzle }
import ../sketch { district_from }

// Reads marks such as "A.o/.../...", where `A` is an awning and `o` is open.
pub fn marks_from(picture: Str) -> List<Mark> {
  picture.replace("/", "").bytes.map(symbol => match symbol {
    'A' => Mark.awning
    'o' => Mark.open
    else => Mark.undecided
  })
}

// Each weather's first district. pinned_districts.tests holds the generator to these.
pub table first_sketch(weather: Weather) -> Str {
  :drizzle    => ". . . . 3 =3 / . # 1 . . / . . . . 2 / 1 1 . . # / # 1 . S . / - - =3 =1 =1"
  :shower     => "3 2 . . # . / # 3 # 1 . 1 / . . 2 . . . =2 / 1 . 1 0 . 0 =2 / . . # . . # / . 0 . S . . =2 / - - - - - =2"
  :downpour   => ". . 5 # 3 2 . =2 / # . . 3 . 2 . =3 / 4 . . 3 . # 1 / 3 . 3 3 # 1 . / # . . . 1 . . / . . 2 . . # . =3 / # . . 2 . . S / - =5 =3 - - - -"
  :cloudburst => ". 3 . . # 3 . # =3 / . 3 . 2 . 2 2 # =3 / 4 . . . . . . . / . 4 . . . 1 . # =1 / 4 . . 1 . . 1 # / . . 2 . # . . 1 / . . # . . . # 1 / 3 3 # . # 0 S . / - - - =5 - - =2 =1"
}

pub fn first_puzzle(weather: Weather) -> Puzzle {
  Puzzle.of(district_from(first_sketch(weather))) else panic("no puzzle")
}
