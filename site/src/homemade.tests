import random
import test_tabs { css, open_tab, role, wait }
import ./dash { line_up }
import ./fairness { best_clue, judge }
import ./levels { Level }
import ./link { link_to }
import ./marks { blank_marks, fewest_awnings }
import ./nudge { nudge_for }
import ./test_helpers/drafts { draft_from, fair_link, random_draft, snake }
import ./test_helpers/playing { bad_link_notice, click_cells, drawing, open_level }

test "a draft's link opens just when it's fair, and then has its awnings" (seed: u32) {
  var rng = random.new(seed)
  draft = random_draft(4 + rng.below(3), edit rng)
  if judge(draft) is :walled_in(_) { return }

  link = link_to(draft.district())
  expect (homemade_puzzle(link) is not none) == (judge(draft) == :fair)
  puzzle = homemade_puzzle(link) else return
  expect puzzle.district == draft.district() and puzzle.answer == draft.awnings()
  expect Draft.of(puzzle.district, puzzle.answer) == draft
  expect Level.from_slug(link)?.slug() == link
}

test "a link that's been tampered with opens only if it's some fair draft's" (seed: u32) {
  var rng = random.new(seed)
  var link: List<u8> = copy fair_link.bytes
  for _ in 0..rng.between(1, 3) {
    link[rng.below(link.size)] = "pppxxxs012349o-"[rng.below(15)]
  }

  puzzle = homemade_puzzle(link.utf8_lossy()) else return
  draft = Draft.of(puzzle.district, puzzle.answer) else panic("it can't be drawn")
  expect judge(draft) == :fair and link_to(draft.district()).bytes == link
}

test "whatever clues make fair can be nudged to its end, and everyone dashes" (seed: u32) {
  set_time_limit(120s)
  var rng = random.new(seed)
  var draft = random_draft(4, edit rng)
  while best_clue(draft) is some(clue) { draft = draft.with_clue(clue) }
  if judge(draft) != :fair { return }

  puzzle = homemade_puzzle(link_to(draft.district())) else panic("it doesn't open")
  var marks = blank_marks(puzzle.district)
  while nudge_for(puzzle, marks) is some(nudge) { marks[nudge.cell] = nudge.mark }
  expect fewest_awnings(puzzle.district, marks) == draft.awnings()
  expect line_up(puzzle).size == draft.count(:person)
}

// Each pair differs in one way, so that nothing else can be why the second is refused.
test "a district that couldn't be drawn, or wouldn't be called fair, doesn't open" {
  (fair, unfit) = each(
    // It takes a guess.
    (fair_link, "home-ppp2-4ppp-xxpp-sppp-xxx1-x21x"),
    // It has no solution.
    ("home-0xxx-pxxx-pxxx-sxxx-xxxx-xxxx", "home-3xxx-pxxx-pxxx-sxxx-xxxx-xxxx"),
    ("home-0xxx-pxxx-pxxx-sxxx-xxxx-2xxx", "home-0xxx-pxxx-pxxx-sxxx-xxxx-9xxx"),
    // It has no awning, or no person.
    ("home-0xxx-pxxx-pxxx-sxxx-xxxx-xxxx", "home-2xxx-pxxx-pxxx-sxxx-xxxx-xxxx"),
    ("home-0xxx-pxxx-pxxx-sxxx-xxxx-2xxx", "home-xxxx-pxxx-pxxx-sxxx-xxxx-2xxx"),
    // Someone is walled in.
    ("home-0xxx-pxxx-pxxx-sxxx-xxxx-xxxx", "home-0xx0-pxxx-pxxx-sxxx-xxxx-xxxx"),
    // It has no station, or two.
    ("home-0xxx-pxxx-pxxx-sxxx-xxxx-xxxx", "home-0xxx-pxxx-pxxx-xxxx-xxxx-xxxx"),
    ("home-0xxx-pxxx-pxxx-sxxx-xxxx-xxxx", "home-0xxs-pxxx-pxxx-sxxx-xxxx-xxxx"),
    // It has 27 people.
    (
      "home-xxxxxx-3345xx-223456-112345-001234-sp0123-xxxxxx-xxxxxx",
      "home-xxxxxx-33456x-223456-112345-001234-sp0123-xxxxxx-xxxxxx",
    ),
  )

  expect homemade_puzzle(fair) is not none
  expect read_link(unfit) is not none and homemade_puzzle(unfit) is none
}

test "a homemade district plays like any other, except that it has no next puzzle" with test_tabs {
  set_time_limit(120s)
  tab = open_level(fair_link)
  expect tab.texts(css("h2")) == ["A homemade district"] and tab.count(role(:alert)) == 0
  expect tab.texts(css(".standing")) == ["10 cells undecided"]
  click_cells(tab, "B1 C1")
  tab.reload()
  expect drawing(tab) == ".AAp/pp../##../S..."
  expect drawing(open_tab("/")) == drawing(tab)

  click_cells(tab, "A2")
  expect tab.is_visible("Bo at A2")
  tab.click("Give me a nudge")
  expect tab.count(css(".nudge")) == 1

  click_cells(tab, "D2 D3 B4")
  expect tab.texts(css(".standing")) == ["Solved"] and not tab.is_visible("Next puzzle")
  wait(10s)
  expect tab.texts(css(".passenger")) == ["3", "2", "4"]  // The nearest boards first.
}

test "each homemade district has its own marks" with test_tabs {
  click_cells(open_level(fair_link), "B1")
  expect drawing(open_level("home-ppp2-43pp-xxpp-sppp-2xx1-x21x")) == "...p/pp../##../S..."
}

test "a link that's cut short, or isn't fair, gets the notice" with test_tabs {
  set_time_limit(120s)
  tab = open_level("home-ppp2-4ppp-xxpp-sppp-xxx1-x21x")
  expect tab.texts(role(:alert)) == [bad_link_notice]
  for end in 0..fair_link.size {
    tab.visit("/?play={fair_link.first_bytes(end)}")
    expect tab.texts(role(:alert)) == [bad_link_notice]
      and tab.texts(css("h2")) == ["Lesson 1: Not a drop"]
  }
}

test "the longest way home has a hint that fits a small phone" with test_tabs {
  set_time_limit(120s)
  tab = open_level(link_to(draft_from(snake, signs: "2345678ABCDEFGH").district()))
  tab.resize(320, 640)
  click_cells(tab, "A1")
  expect tab.texts(css(".figure")) == ["0", "39"] and tab.count(css(".drop")) == 39
  expect not tab.overflows_horizontally(css("html"))
  numbers = tab.bounding_boxes(css(".gauge span"))
  for at, number in numbers {
    expect not numbers[..at].any(other => other.overlaps(number))
  }
}

test "a full train on a short track shows every face apart" with test_tabs {
  set_time_limit(120s)
  tab = open_level("home-xxxxxx-3345xx-223456-112345-001234-sp0123-xxxxxx-xxxxxx")
  tab.set_reduced_motion(true)
  click_cells(tab, "B6")
  faces = tab.bounding_boxes(css(".passenger circle"))
  expect faces.size == 26
  for at, face in faces { expect not faces[..at].any(other => other.overlaps(face)) }
}

test "someone who's beside the station takes one step" with test_tabs {
  tab = open_level("home-xxxp-xxxx-0xxx-sxxx-1xxx-xxxx")
  click_cells(tab, "D1")
  expect tab.texts(css(".tally")) == ["1 person took 1 step, 0 of them in the rain."]
}
