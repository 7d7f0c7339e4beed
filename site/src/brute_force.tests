// The proofs share the definitions of a step and of its cost with the code. These tests share
// nothing: they walk every route that doesn't cross itself, and try every layout.
import random
import test_tabs { css }
import ./clues { Outlook }
import ./district { District, Sign }
import ./levels { LessonNumber, Level, lessons }
import ./marks { Mark }
import ./names { street_name }
import ./test_helpers/playing { badge, open_level }

const no_route = 1000

fn driest(district: District, covered: [Int], from: Int, visited: [Int] = []) -> Int {
  if district.lots[from] == :station { return 0 }
  side = district.side
  var least = no_route
  for to, lot in district.lots {
    distance = (to / side - from / side).abs() + (to % side - from % side).abs()
    if distance != 1 or lot == :building or visited.has(to) { continue }
    cost = if lot == :station or covered.has(to) { 0 } else { 1 }
    least = min(least, cost + driest(district, covered, to, visited + [from]))
  }

  least
}

fn counted_by(district: District, sign: Sign, covered: [Int]) -> Int {
  covered.count(cell => {
    sign.street == :row(cell / district.side) or sign.street == :column(cell % district.side)
  })
}

fn fits(district: District, covered: [Int]) -> Bool {
  district.signs.all(sign => sign.awnings == counted_by(district, sign, covered))
    and district.people()
      .all(cell => district.lots[cell] == :person(driest(district, covered, cell)))
}

fn paving(district: District) -> List<Int> {
  district.cells().filter(cell => district.lots[cell] == :paving)
}

test "a person's range agrees with walking every route" (lesson: LessonNumber, seed: u32) {
  district = Level.lesson(lesson).puzzle().district
  var rng = random.new(seed)
  marks = district.cells().map(_ => Mark.all[rng.below(3)])
  outlook = Outlook(district, marks)
  for person in district.people() {
    reading = outlook.read_person(person)
    expect reading.low
      == driest(district, paving(district).filter(it => marks[it] != :open), person)
    expect reading.high
      == driest(district, paving(district).filter(it => marks[it] == :awning), person)
  }
}

test "of all the layouts of a lesson, only its answer fits" {
  puzzle = Level.lesson(each(1..=lessons.size)).puzzle()
  cells = paving(puzzle.district)
  answer = cells.filter(cell => puzzle.answer[cell])
  for bits in 0..(1 << cells.size) {
    covered = List
      .filled_by(cells.size, at => at)
      .filter(at => ((bits >> at) & 1) == 1)
      .map(at => cells[at])
    expect fits(puzzle.district, covered) == (covered == answer)
  }
}

fn verdict(wanted: Int, low: Int, high: Int) -> Text {
  if not (low <= wanted <= high) { "broken" } else if low == high { "met" } else { "possible" }
}

table badge_for(shown: Str) -> Str {
  "met"    => "tick"
  "broken" => "exclamation"
  else     => "none"
}

fn sign_words(sign: Sign, low: Int, high: Int) -> Text {
  awnings = sign.awnings.with_noun("awning", "awnings")
  var words = "{street_name(sign.street)} has {awnings}. You've marked {low}."
  if low == sign.awnings and high == sign.awnings { words.add(" Met.") }
  if low > sign.awnings { words.add(" Broken: too many.") }
  if high < sign.awnings { words.add(" Broken: too little room.") }
  words
}

// The proofs end at a Reading. This follows it to the screen, which could be handed other marks, or
// judge a number by its neighbors' as the solver does.
test "each verdict, range and count on the page agrees with walking every route" with test_tabs {
  set_time_limit(120s)
  lesson = each(3, 4, 5)
  var rng = random.new(each(0..6))
  district = Level.lesson(lesson).puzzle().district
  tab = open_level("lesson-{lesson}")

  var fewest = List<Int>(), most = List<Int>()
  for cell in paving(district) {
    key = ["a", "o", "backspace"][rng.below(3)]
    tab.press_in(css("#cell-{cell}"), key)
    if key == "a" { fewest.push(cell) }
    if key != "o" { most.push(cell) }
  }

  var verdicts = List<Text>()
  for cell, lot in district.lots {
    :person(number) = lot else continue
    (low, high) = (driest(district, most, cell), driest(district, fewest, cell))
    verdicts.push(verdict(number, low, high))
    person = css(".crowd [data-cell='{cell}'] .person")
    expect tab.texts(person) == ["{number}"]
    expect tab.attribute(person, "data-verdict") == verdicts.last()
    expect badge(tab, ".crowd [data-cell='{cell}']") == badge_for(verdict(number, low, high))

    tab.press_in(css("#cell-{cell}"), "enter")
    expect tab.texts(css(".best .figure")) == ["{low}"]
    expect tab.texts(css(".worst .figure")) == ["{high}"]
    expect tab.count(css("[data-kind=best] .drop")) == low
    expect tab.count(css("[data-kind=worst] .drop")) == if most == fewest { 0 } else { high }
  }

  for sign in district.signs {
    (low, high) = (counted_by(district, sign, fewest), counted_by(district, sign, most))
    verdicts.push(verdict(sign.awnings, low, high))
    board = ".sign[aria-label^='{street_name(sign.street)}']"
    expect tab.attribute(css(board), "data-verdict") == verdicts.last()
    expect badge(tab, board) == badge_for(verdict(sign.awnings, low, high))
    expect tab.attribute(css(board), "aria-label") == sign_words(sign, low, high)
    expect tab.attribute(css(board), "data-tip") == sign_words(sign, low, high)
  }

  broken = verdicts.count(it => it == "broken")
  var standing = "{(most.size - fewest.size).with_noun("cell", "cells")} undecided"
  if broken > 0 { standing.add(", {broken.with_noun("clue", "clues")} broken") }
  expect tab.texts(css(".standing")) == [standing]
}
