// The proofs share the definitions of a step and of its cost with the code. These tests share
// nothing: they walk every route that doesn't cross itself, and try every layout.
import random
import ./clues { Outlook }
import ./district { District }
import ./levels { LessonNumber, Level, lessons }
import ./marks { Mark }

const no_route = 1000

fn driest(district: District, covered: [Int], from: Int, visited: [Int] = []) -> Int {
  if district.lots[from] == :station { return 0 }
  side = district.side
  var least = no_route
  for to, lot in district.lots {
    distance = (to / side - from / side).abs() + (to % side - from % side).abs()
    if distance != 1 or lot == :building or visited.has(to) { continue }
    cost = if lot == :station or covered.has(to) { 0 } else { 1 }
    least = min(least, cost + driest(district, covered, to, visited + [from]))
  }

  least
}

fn fits(district: District, covered: [Int]) -> Bool {
  signs_fit = district.signs.all(
    sign => sign.awnings == covered.count(cell => {
      sign.street == :row(cell / district.side) or sign.street == :column(cell % district.side)
    })
  )

  signs_fit
    and district.people()
      .all(cell => district.lots[cell] == :person(driest(district, covered, cell)))
}

fn paving(district: District) -> List<Int> {
  district.cells().filter(cell => district.lots[cell] == :paving)
}

test "a person's range agrees with walking every route" (lesson: LessonNumber, seed: u32) {
  district = Level.lesson(lesson).puzzle().district
  var rng = random.new(seed)
  marks = district.cells().map(_ => Mark.all[rng.below(3)])
  outlook = Outlook(district, marks)
  for person in district.people() {
    reading = outlook.read_person(person)
    expect reading.low
      == driest(district, paving(district).filter(it => marks[it] != :open), person)
    expect reading.high
      == driest(district, paving(district).filter(it => marks[it] == :awning), person)
  }
}

test "of all the layouts of a lesson, only its answer fits" {
  puzzle = Level.lesson(each(1..=lessons.size)).puzzle()
  cells = paving(puzzle.district)
  answer = cells.filter(cell => puzzle.answer[cell])
  for bits in 0..(1 << cells.size) {
    covered = List
      .filled_by(cells.size, at => at)
      .filter(at => ((bits >> at) & 1) == 1)
      .map(at => cells[at])
    expect fits(puzzle.district, covered) == (covered == answer)
  }
}
