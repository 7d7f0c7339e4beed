import random
import ./drafts { draft_from, names_of, random_draft }
import ./puzzle { Puzzle }
import ./solver { next_deduction }

fn said_of(picture: Str, signs: Str = "") -> Text {
  draft = draft_from(picture, signs: signs)
  judge(draft).words(draft)
}

test "the verdict is the first that applies" {
  expect said_of("A#../#.../..../S...") == "Add a person."
  expect said_of("P#P#/.###/..#P/S..#") == "Bo at C1 can't reach the station."
  expect said_of("P.../..../..../S...") == "Add an awning."
  expect said_of("P##./A###/A###/S###") == "1 cell can't be worked out."
  expect said_of("P##./A###/A###/S###", signs: "D") == "Fair: one solution, and no guessing."
}

test "the rings are on the cells that no clue decides" {
  draft = draft_from("P#../A##./AAA./##S#")
  expect names_of(draft, judge(draft).rings()) == "C1 D1 D2 D3"
}

test "a district with one solution isn't fair if finding it takes a guess" {
  expect said_of(".AAP/P..A/##.A/SA..", signs: "4BC") == "11 cells can't be worked out."
}

test "the rings are what's left after following nudges one by one" (seed: u32) {
  var rng = random.new(seed)
  draft = random_draft(4 + rng.below(2), edit rng)
  if plain_fault(draft) is not none { return }

  district = draft.district()
  var marks = blank_marks(district)
  while next_deduction(district, marks) is some(step) { marks[step.cell] = step.mark }
  left =
    district.cells().filter(it => draft.plots[it] is :awning | :open and marks[it] == :undecided)
  expect judge(draft).rings() == left
  expect Puzzle.of(district)?.answer == if judge(draft) == :fair { draft.awnings() } else { none }
}
