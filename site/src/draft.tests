import json
import random
import ./sketch { district_from }
import ./test_helpers/drafts { draft_from, random_draft }

test "a new draft is open, with the station at the bottom left" {
  expect Draft() == draft_from("...../...../...../...../S....")
  expect Draft(8).plots.find(:station) == 56
}

test "the station moves anywhere and leaves an open cell, and nothing paints over it" {
  var draft = draft_from("P#A./..../..../S...")
  for plot in Plot.all { expect draft.paint(12, plot) }
  expect draft == draft_from("P#A./..../..../S...")
  for cell in [0, 1, 2] { expect draft.paint(cell, :station) }
  expect draft == draft_from("..S./..../..../....")
}

test "a 27th person is refused, until a seat is free" {
  full = draft_from("PPPPPP/PPPPPP/PPPPPP/PPPPPP/PPA.../S.....")
  var draft = copy full
  expect not draft.paint(26, :person) and draft.paint(0, :person) and draft.paint(30, :person)
  expect draft == full
  expect draft.paint(0, :open) and draft.paint(26, :person)
}

test "a number follows the map, and someone who's walled in has none" {
  expect draft_from("P..../...../...../...../S....").numbers()[0] == 3
  expect draft_from("P..../#..../...../...../S....").numbers()[0] == 5
  expect draft_from("P#.../#..../...../...../S....").numbers()[0] is none
}

test "a player is given the numbers and counts, and not the awnings" {
  expect draft_from(".AAP/P..A/##.A/SA..", signs: "4BC").district()
    == district_from(". . . 2 / 4 . . . / # # . . / S . . . =1 / - =2 =1 -")
}

test "a saved draft that couldn't have been drawn isn't read" {
  saved = json.encode(draft_from("PPPPPP/PPPPPP/PPPPPP/PPPPPP/PPA.../S....."))
  expect json.try_decode<Draft>(saved) is not none
  (sound, damaged) = each(
    (`"awning"`, `"person"`),
    (`"awning"`, `"station"`),
    (`"station"`, `"open"`),
    (`"awning",`, ""),
    ("[false,", "["),
    (`"side":6`, `"side":5`),
  )

  expect json.try_decode<Draft>(saved.replace(sound, damaged)) is none
}

test "another size keeps the bottom left, and each sign stays with its street" {
  draft = draft_from("AAA../P#A../##A../..A../SAA.P", signs: "125CE")
  expect draft.resized(4) == draft_from("P#A./##A./..A./SAA.", signs: "14C")
  expect draft.resized(6) == draft_from("....../AAA.../P#A.../##A.../..A.../SAA.P.", signs: "236CE")
}

test "a station that's cut off moves to the nearest open cell, and replaces nothing if it can" {
  (before, after) = each(
    ("..S../...../...../...../P....", "..S./..../..../P..."),
    ("...../...../....S/...../P....", "..../...S/..../P..."),
    ("....S/...../...../...../P....", "...S/..../..../P..."),
    // There's a tie, which goes in reading order.
    ("..S../..P../...../...../.....", ".SP./..../..../...."),
    ("....S/PA#P./AAAA./####./.PPP.", "PA#P/AAAA/####/SPPP"),
    // None is open.
    ("...../PA#P./AAAAS/####./PPPP.", "PA#P/AAAS/####/PPPP"),
  )

  expect draft_from(before).resized(4) == draft_from(after)
}

// A slow model of a change of size, which adds or takes off one row and column at a time.
data Paper { rows: List<List<Plot>>, row_signs: List<Bool>, column_signs: List<Bool> }

fn paper_for(draft: Draft) -> Paper {
  Paper {
    rows: List.filled_by(draft.side, row => draft.plots[row * draft.side..][..draft.side]),
    row_signs: draft.signs[..draft.side],
    column_signs: draft.signs[draft.side..],
  }
}

fn Paper.grow(edit self) {
  @rows.insert(0, List.filled(@rows.size, Plot.open))
  @row_signs.insert(0, false)
  for edit row in @rows { row.push(:open) }
  @column_signs.push(false)
}

fn Paper.shrink(edit self) {
  _ = @rows.remove(0)
  _ = @row_signs.remove(0)
  for edit row in @rows { _ = row.pop() }
  _ = @column_signs.pop()
}

// Looks ever further from the station's old spot, first for an open cell and then for any.
fn Paper.bring_in_station(edit self, old_row: Int, old_column: Int) {
  for is_fussy in [true, false] {
    for distance in 1..16 {
      for row in 0..@rows.size {
        for column in 0..@rows.size {
          if (row - old_row).abs() + (column - old_column).abs() != distance { continue }
          if is_fussy and @rows[row][column] != :open { continue }
          @rows[row][column] = :station
          return
        }
      }
    }
  }
}

test "any draft at any size is what adding or cutting a street at a time leaves" (seed: u32) {
  var rng = random.new(seed)
  for from in 4..=8 {
    draft = random_draft(from, edit rng)
    station = draft.plots.find(:station) else panic("no station")
    for to in 4..=8 {
      var paper = paper_for(draft)
      while paper.rows.size < to { paper.grow() }
      while paper.rows.size > to { paper.shrink() }
      if not paper.rows.any(row => row.has(:station)) {
        paper.bring_in_station(station / from - (from - to), station % from)
      }

      expect paper_for(draft.resized(to)) == paper
      if to >= from { expect draft.resized(to).resized(from) == draft }
    }
  }
}
