// People have these links, so the form that's pinned here must keep its meaning.
import random
import ./fairness { plain_fault }
import ./test_helpers/drafts {
  draft_from, fair_link, fair_picture, fair_signs, random_draft, snake,
}

test "a link has the form that README.md gives" {
  district = draft_from(fair_picture, signs: fair_signs).district()
  expect link_to(district) == fair_link
  expect read_link(fair_link) == district
}

test "a number above 9 is a letter" {
  expect [9, 10, 35, 36, 50].map(number => symbol_for(:person(number))) == "9AZao".bytes
  district = draft_from(snake).district()
  expect district.lots[0] == :person(38) and read_link(link_to(district)) == district
}

test "a link reads back, is short and plain, and is nothing once it's cut" (seed: u32) {
  var rng = random.new(seed)
  draft = random_draft(4 + rng.below(5), edit rng)
  if plain_fault(draft) is some(:walled_in(_)) { return }

  link = link_to(draft.district())
  expect read_link(link) == draft.district()
  expect link.size <= 94 and link.bytes.all(it => it is '0'..='9' | 'a'..='z' | 'A'..='Z' | '-')
  for end in 0..link.size { expect read_link(link.first_bytes(end)) is none }
}

test "a link in any other form isn't read" {
  link = each(
    "home-pp1-ppp-spp-xxx-xxx",
    "home" + "-ppppppppp".repeat(11),
    "hone-ppp2-43pp-xxpp-sppp-xxx1-x21x",
    "home-ppp24-3pp-xxpp-sppp-xxx1-x21x",
    "home-ppp2-43pp-xxpp-sppp-xxx1-p21x",
    "home-ppp2-43pp-xxpp-sppz-xxx1-x21x",
    "home-ppp2-43pp-xxpp-spé-xxx1-x21x",
    "home-ppp2-43pp-xxpp-sppp-xxx1-x21xx",
    "home-ppp2-43pp-xxpp-sppp-xxx1-x21x-",
  )

  expect read_link(link) is none
}
