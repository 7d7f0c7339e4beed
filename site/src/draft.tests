import json
import ./drafts { draft_from }
import ./sketch { district_from }

test "a new draft is open, with the station at the bottom left" {
  expect Draft() == draft_from("...../...../...../...../S....")
  expect Draft(8).plots.find(:station) == 56
}

test "the station moves anywhere and leaves an open cell, and nothing paints over it" {
  var draft = draft_from("P#A./..../..../S...")
  for plot in Plot.all { expect draft.paint(12, plot) }
  expect draft == draft_from("P#A./..../..../S...")
  for cell in [0, 1, 2] { expect draft.paint(cell, :station) }
  expect draft == draft_from("..S./..../..../....")
}

test "a 27th person is refused, until a seat is free" {
  full = draft_from("PPPPPP/PPPPPP/PPPPPP/PPPPPP/PPA.../S.....")
  var draft = copy full
  expect not draft.paint(26, :person) and draft.paint(0, :person) and draft.paint(30, :person)
  expect draft == full
  expect draft.paint(0, :open) and draft.paint(26, :person)
}

test "a number follows the map, and someone who's walled in has none" {
  expect draft_from("P..../...../...../...../S....").numbers()[0] == 3
  expect draft_from("P..../#..../...../...../S....").numbers()[0] == 5
  expect draft_from("P#.../#..../...../...../S....").numbers()[0] is none
}

test "a player is given the numbers and counts, and not the awnings" {
  expect draft_from(".AAP/P..A/##.A/SA..", signs: "4BC").district()
    == district_from(". . . 2 / 4 . . . / # # . . / S . . . =1 / - =2 =1 -")
}

test "a saved draft that couldn't have been drawn isn't read" {
  saved = json.encode(draft_from("PPPPPP/PPPPPP/PPPPPP/PPPPPP/PPA.../S....."))
  expect json.try_decode<Draft>(saved) is not none
  (sound, damaged) = each(
    (`"awning"`, `"person"`),
    (`"awning"`, `"station"`),
    (`"station"`, `"open"`),
    (`"awning",`, ""),
    ("[false,", "["),
    (`"side":6`, `"side":5`),
  )

  expect json.try_decode<Draft>(saved.replace(sound, damaged)) is none
}
