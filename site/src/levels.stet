// Everything that can be played: five lessons, numbered districts in each weather, and whatever
// someone has made.
import ./generator { Weather, generate }
import ./homemade { homemade_puzzle }
import ./link { link_to }
import ./puzzle { Puzzle }
import ./sketch { district_from }

pub data Lesson { title: Text, advice: Text, sketch: Text }

pub const lessons: List<Lesson> = [
  Lesson {
    title: "Not a drop",
    advice: "The 0 reached the station without entering one open cell. Click or drag to put awnings all along that route. The 3 wasn't so lucky.",
    sketch: "0 # 3 . / . # # . / . . . . / # # S #",
  },
  Lesson {
    title: "The long way round",
    advice: "People take the driest route, however long it is. Everyone stands in the open, so crossing another person's spot costs a drop.",
    sketch: ". . 0 # / . # . 2 / . # 0 # / . . S #",
  },
  Lesson {
    title: "Street signs",
    advice: "A sign counts the awnings in its whole row or column. The station's roof isn't one. Click a cell twice to mark it as open.",
    sketch: "1 # . . / . # . 1 / . . . # =3 / # # S . =0 / - - =2 =1",
  },
  Lesson {
    title: "No shortcuts",
    advice: "A number is exact, so no route may be drier than it says. Click a person to see the best and worst soaking that your marks leave them.",
    sketch: "3 . . . =2 / # . 1 # / . . . 0 / 1 # S .",
  },
  Lesson {
    title: "Follow the leader",
    advice: "Going by way of another person costs one drop for their spot, plus their number. So the 3 can follow the 2 home, but has no drop to spare on the way there.",
    sketch: "3 . . . 2 / . # . # . / 5 # # 2 . / # . # . . =2 / 0 S . . 1 / - - =1 - -",
  },
]

const last_number = 999_999

pub type LessonNumber = Int where 1 <= it <= lessons.size
pub type DistrictNumber = Int where 1 <= it <= last_number
pub type Level = lesson(LessonNumber) | district(Weather, DistrictNumber) | homemade(Puzzle)

// The level's name in an address, and in what's saved.
pub fn Level.slug(self) -> Text {
  match self {
    :lesson(number) => "lesson-{number}"
    :district(weather, number) => "{weather.name}-{number}"
    :homemade(puzzle) => link_to(puzzle.district)
  }
}

pub fn Level.from_slug(slug: Str) -> Level? {
  if homemade_puzzle(slug) is some(puzzle) { return :homemade(puzzle) }

  (kind, some(digits)) = slug.cut('-') else return none
  number = try digits.to_int()
  if kind == "lesson" { return :lesson(try LessonNumber.of(number)) }
  :district(try Weather.from_name(kind), try DistrictNumber.of(number))
}

pub fn Level.title(self) -> Text {
  match self {
    :lesson(number) => "Lesson {number}: {lessons[number - 1].title}"
    :district(weather, number) => "{weather.title} {number}"
    :homemade(_) => "A homemade district"
  }
}

pub fn Level.next(self) -> Level? {
  match self {
    :lesson(number) if number < lessons.size => :lesson(number + 1)
    :lesson(_) => :district(:drizzle, 1)
    :district(weather, number) => :district(weather, number % last_number + 1)
    :homemade(_) => none
  }
}

// A large district takes a while to make, so the page calls this in a worker.
pub fn Level.puzzle(self) -> Puzzle {
  district = match self {
    :lesson(number) => district_from(lessons[number - 1].sketch)
    :district(weather, number) => generate(weather, number)
    :homemade(puzzle) => return puzzle
  }

  Puzzle.of(district) else panic("a level can't be solved by deduction")
}
