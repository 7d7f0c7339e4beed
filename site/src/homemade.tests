import random
import test_tabs { css, open_tab, role, wait }
import ./drafts { random_draft }
import ./fairness { judge }
import ./levels { Level }
import ./link { link_to }
import ./playing { click_cells, drawing, open_level }

const fair_link = "home-ppp2-43pp-xxpp-sppp-xxx1-x21x"
const notice = "That link doesn't name a puzzle, so here's another."

test "a draft's link opens just when it's fair, and then has its awnings" (seed: u32) {
  var rng = random.new(seed)
  draft = random_draft(4 + rng.below(3), edit rng)
  if judge(draft) is :walled_in(_) { return }

  link = link_to(draft.district())
  expect (homemade_puzzle(link) is not none) == (judge(draft) == :fair)
  puzzle = homemade_puzzle(link) else return
  expect puzzle.district == draft.district() and puzzle.answer == draft.awnings()
  expect Draft.of(puzzle.district, puzzle.answer) == draft
  expect Level.from_slug(link)?.slug() == link
}

test "a link that's been tampered with opens only if it's some fair draft's" (seed: u32) {
  var rng = random.new(seed)
  var link: List<u8> = copy fair_link.bytes
  for _ in 0..rng.between(1, 3) {
    link[rng.below(link.size)] = "pppxxxs012349o-"[rng.below(15)]
  }

  puzzle = homemade_puzzle(link.utf8_lossy()) else return
  draft = Draft.of(puzzle.district, puzzle.answer) else panic("it can't be drawn")
  expect judge(draft) == :fair and link_to(draft.district()).bytes == link
}

// Each pair differs in one way, so that nothing else can be why the second is refused.
test "a district that couldn't be drawn, or wouldn't be called fair, doesn't open" {
  (fair, unfit) = each(
    // It takes a guess.
    (fair_link, "home-ppp2-4ppp-xxpp-sppp-xxx1-x21x"),
    // It has no solution.
    ("home-0xxx-pxxx-pxxx-sxxx-xxxx-xxxx", "home-3xxx-pxxx-pxxx-sxxx-xxxx-xxxx"),
    ("home-0xxx-pxxx-pxxx-sxxx-xxxx-2xxx", "home-0xxx-pxxx-pxxx-sxxx-xxxx-9xxx"),
    // It has no awning, or no person.
    ("home-0xxx-pxxx-pxxx-sxxx-xxxx-xxxx", "home-2xxx-pxxx-pxxx-sxxx-xxxx-xxxx"),
    ("home-0xxx-pxxx-pxxx-sxxx-xxxx-2xxx", "home-xxxx-pxxx-pxxx-sxxx-xxxx-2xxx"),
    // Someone is walled in.
    ("home-0xxx-pxxx-pxxx-sxxx-xxxx-xxxx", "home-0xx0-pxxx-pxxx-sxxx-xxxx-xxxx"),
    // It has no station, or two.
    ("home-0xxx-pxxx-pxxx-sxxx-xxxx-xxxx", "home-0xxx-pxxx-pxxx-xxxx-xxxx-xxxx"),
    ("home-0xxx-pxxx-pxxx-sxxx-xxxx-xxxx", "home-0xxs-pxxx-pxxx-sxxx-xxxx-xxxx"),
    // It has 27 people.
    (
      "home-xxxxxx-3345xx-223456-112345-001234-sp0123-xxxxxx-xxxxxx",
      "home-xxxxxx-33456x-223456-112345-001234-sp0123-xxxxxx-xxxxxx",
    ),
  )

  expect homemade_puzzle(fair) is not none
  expect read_link(unfit) is not none and homemade_puzzle(unfit) is none
}

test "a friend plays it like any other, except that it has no next puzzle" with test_tabs {
  tab = open_level(fair_link)
  expect tab.texts(css("h2")) == ["A homemade district"] and tab.count(role(:alert)) == 0
  expect tab.texts(css(".standing")) == ["10 cells undecided"]
  click_cells(tab, "B1 C1")
  tab.reload()
  expect drawing(tab) == ".AAp/pp../##../S..."
  expect drawing(open_tab("/")) == drawing(tab)

  click_cells(tab, "A2")
  expect tab.is_visible("Bo at A2")
  tab.click("Give me a nudge")
  expect tab.count(css(".nudge")) == 1

  click_cells(tab, "D2 D3 B4")
  expect tab.texts(css(".standing")) == ["Solved"] and not tab.is_visible("Next puzzle")
  wait(10s)
  expect tab.texts(css(".passenger")) == ["3", "2", "4"]  // The nearest boards first.
}

test "each homemade district has its own marks" with test_tabs {
  click_cells(open_level(fair_link), "B1")
  expect drawing(open_level("home-ppp2-43pp-xxpp-sppp-2xx1-x21x")) == "...p/pp../##../S..."
}

test "a link that's cut short, or isn't fair, gets the notice" with test_tabs {
  set_time_limit(120s)
  tab = open_level("home-ppp2-4ppp-xxpp-sppp-xxx1-x21x")
  expect tab.texts(role(:alert)) == [notice]
  for end in 0..fair_link.size {
    tab.visit("/?play={fair_link.first_bytes(end)}")
    expect tab.texts(role(:alert)) == [notice] and tab.texts(css("h2")) == ["Lesson 1: Not a drop"]
  }
}
