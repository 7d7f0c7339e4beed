import random
import ./draft { Clue, Draft }
import ./puzzle { Puzzle }
import ./solver { next_deduction }
import ./test_helpers/drafts { draft_from, fair_words, names_of, random_draft }

fn said_of(picture: Str, signs: Str = "") -> Text {
  draft = draft_from(picture, signs: signs)
  judge(draft).words(draft)
}

test "a draft's fairness is the first that applies" {
  expect said_of("A#../#.../..../S...") == "Add a person."
  expect said_of("P#P#/.###/..#P/S..#") == "Bo at C1 can't reach the station."
  expect said_of("P.../..../..../S...") == "Add an awning."
  expect said_of("P##./A###/A###/S###") == "1 cell can't be worked out."
  expect said_of("P##./A###/A###/S###", signs: "D") == fair_words
}

test "the rings are on the cells that no clue decides" {
  draft = draft_from("P#../A##./AAA./##S#")
  expect names_of(draft, judge(draft).rings()) == "C1 D1 D2 D3"
}

test "a district with one solution isn't fair if finding it takes a guess" {
  expect said_of(".AAP/P..A/##.A/SA..", signs: "4BC") == "11 cells can't be worked out."
}

test "the rings are what's left after following nudges one by one" (seed: u32) {
  var rng = random.new(seed)
  draft = random_draft(4 + rng.below(2), edit rng)
  if plain_fault(draft) is not none { return }

  district = draft.district()
  var marks = blank_marks(district)
  while next_deduction(district, marks) is some(step) { marks[step.cell] = step.mark }
  left =
    district.cells().filter(it => draft.plots[it] is :awning | :open and marks[it] == :undecided)
  expect judge(draft).rings() == left
  expect Puzzle.of(district)?.answer == if judge(draft) == :fair { draft.awnings() } else { none }
}

test "four clues make Drizzle 1 fair again, and ties go to rows before columns" {
  var draft = draft_from("AAA.P/.#PA./AAA.P/PPA.#/#P.SA")
  expect names_of(draft, judge(draft).rings()) == "A1 B1 C1 D1 A2 D2 E2 E5"
  for (place, rings) in [(7, 6), (0, 3), (8, 1), (4, 0)] {
    expect best_clue(draft) == Clue.sign(place)
    draft = draft.with_clue(:sign(place))
    expect judge(draft).rings().size == rings
  }

  expect best_clue(draft) is none
}

test "nobody is added where they'd be walled in" {
  draft = draft_from("P#A./A#.A/A###/S###", signs: "1234ABCD")
  expect names_of(draft, judge(draft).rings()) == "C1 D1 C2 D2" and best_clue(draft) is none
}

test "a 27th person isn't added, though a 26th is" {
  var draft = draft_from("A.####/.A#PPP/P#PPPP/PPPPPP/PPPPPP/SPPPPP", signs: "12AB")
  expect draft.count(:person) == 25 and best_clue(draft) == Clue.person(1)
  expect draft.paint(5, :person)
  expect names_of(draft, judge(draft).rings()) == "A1 B1 A2 B2" and best_clue(draft) is none
}

// Tries every sign and person, and judges each draft from the start.
fn slowly_improved(draft: Draft) -> Draft {
  var tries = List<Draft>()
  for place in 0..2 * draft.side {
    var signed = copy draft
    signed.toggle_sign(place)
    if signed.signs[place] { tries.push(signed) }
  }

  for cell, plot in draft.plots {
    var peopled = copy draft
    if plot == :open and peopled.paint(cell, :person) and judge(peopled) is not :walled_in(_) {
      tries.push(peopled)
    }
  }

  ([draft] + tries).min_by(it => judge(it).rings().size) else panic("there are no drafts")
}

test "the clue is the one that judging every draft in full would pick" (seed: u32) {
  set_time_limit(120s)
  var rng = random.new(seed)
  draft = random_draft(4 + rng.below(2), edit rng)
  if judge(draft) is not :unclear(_) {
    expect best_clue(draft) is none
    return
  }

  expect (best_clue(draft).map(clue => draft.with_clue(clue)) else draft) == slowly_improved(draft)
}
