import ./sketch { district_from }
import ./test_helpers/puzzles { marks_from }

// There are two ways round the building: one cell along the top, or five by the bottom.
const ring = district_from("1 . S / . # . / . . . =2")
const alley = district_from("2 . . / # # . / # # S")

test "a person's range runs from all undecided cells covered to all of them open" {
  expect Outlook(alley, marks_from(".../.../...")).read_person(0)
    == Reading { wanted: 2, low: 0, high: 3 }
  expect Outlook(alley, marks_from(".Ao/.../...")).read_person(0)
    == Reading { wanted: 2, low: 1, high: 2 }
}

test "a number is broken only outside its range, and not at either end" {
  for (picture, verdict) in [
    (".A./.../...", Verdict.possible),
    (".oo/.../...", :possible),
    (".oo/..A/...", :met),
    (".AA/.../...", :broken),
    (".oo/..o/...", :broken),
  ] {
    expect Outlook(alley, marks_from(picture)).read_person(0).verdict() == verdict
  }
}

test "a route with the right soaking doesn't count if there's a drier one" {
  expect Outlook(ring, marks_from(".o./A../AAA")).read_person(0).verdict() == :possible
  expect Outlook(ring, marks_from(".o./A.A/AAA")).read_person(0).verdict() == :broken
}

test "a sign is broken by too many awnings, or by too little room for them" {
  for (picture, verdict) in [
    (".../.../AA.", Verdict.possible),
    (".../.../AAo", :met),
    (".../.../AAA", :broken),
    (".../.../oo.", :broken),
  ] {
    expect read_sign(ring, marks_from(picture), ring.signs[0]).verdict() == verdict
  }
}

test "a solution needs both the numbers and the signs, but no marks on open cells" {
  expect is_solved(ring, marks_from(".../.../AA."))
  expect not is_solved(ring, marks_from(".../.../A.."))
  expect not is_solved(ring, marks_from(".A./.../AA."))
}
