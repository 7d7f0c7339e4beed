import random
import ./test_helpers/drafts { draft_from, random_draft }

fn drag(edit easel: Easel, plot: Plot, cells: [Int]) -> Bool {
  is_seated = easel.begin_stroke(cells[0], plot)
  easel.extend_stroke(cells[1..]) and is_seated
}

test "a drag paints all that it passes but the station, and is one change" {
  before = draft_from("P#../..../..../.S..")
  var easel = Easel(before)
  expect drag(edit easel, :awning, [3, 2, 1, 0, 4, 8, 12, 13, 14])
  easel.end_stroke()
  expect easel.draft == draft_from("AAAA/A.../A.../ASA.")
  easel.undo()
  expect easel.draft == before and not easel.can_undo()
}

test "the station harms nothing that it's dragged over" {
  var easel = Easel(draft_from("P#A./..../..../S..."))
  expect drag(edit easel, :station, [12, 8, 4, 0])
  for passed in [[1, 2][..], []] { expect easel.extend_stroke(passed) }
  expect easel.draft == draft_from("P#S./..../..../....")
}

test "a drag of people gives the last seats to the first cells that it passes" {
  var easel = Easel(draft_from("PPPPPP/PPPPPP/PPPPPP/PPPPPP/....../S....."))
  expect not drag(edit easel, :person, [29, 28, 27, 26, 25, 24])
  expect easel.draft == draft_from("PPPPPP/PPPPPP/PPPPPP/PPPPPP/....PP/S.....")
}

test "another size keeps the drawing, the same size changes nothing, and Start over clears it" {
  before = draft_from("P#A./..../..../...S", signs: "1")
  var easel = Easel(before)
  easel.resize(4)
  expect easel.draft == before and not easel.can_undo()
  easel.resize(5)
  expect easel.draft == draft_from("...../P#A../...../...../...S.", signs: "2")
  easel.start_over()
  expect easel.draft == Draft(5) and easel.is_blank()
  easel.resize(6)
  expect easel.draft == Draft(6)
}

test "a size that's chosen during a drag keeps what it has painted, and ends it" {
  var easel = Easel(Draft(5))
  expect drag(edit easel, :awning, [5, 6, 7, 8, 9])
  easel.resize(4)
  expect easel.extend_stroke([24])
  easel.cancel_stroke()
  expect easel.draft == draft_from("AAAA/..../..../S...")
  easel.undo()
  expect easel.draft == draft_from("...../AAAAA/...../...../S....")
}

type Step = drag | canceled_drag | sign | resize | start_over | swap_in | undo | redo

test "Undo and Redo walk a plain list of every version" (seed: u32) {
  var rng = random.new(seed)
  var easel = Easel(Draft()), versions: List<Draft> = [Draft()], at = 0
  steps = Step.all[..] + [Step.drag, :drag, :undo, :undo, :redo]
  for _ in 0..60 {
    (step, side) = (steps[rng.below(steps.size)], easel.draft.side)
    match step {
      :drag | :canceled_drag => {
        cells = List.filled_by(rng.between(1, 3), _ => rng.below(side * side))
        _ = drag(edit easel, Plot.all[rng.below(5)], cells)
        if step == :drag { easel.end_stroke() } else { easel.cancel_stroke() }
      }
      :sign => easel.toggle_sign(rng.below(2 * side))
      :resize => easel.resize(4 + rng.below(5))
      :start_over => easel.start_over()
      :swap_in => easel.swap_in(random_draft(4, edit rng))
      :undo => {
        easel.undo()
        at = max(at - 1, 0)
      }
      :redo => {
        easel.redo()
        at = min(at + 1, versions.size - 1)
      }
    }

    may_change = step is :drag | :sign | :resize
    if step is :start_over | :swap_in or (may_change and easel.draft != versions[at]) {
      at += 1
      versions.truncate(at)
      versions.push(easel.draft)
    }

    expect easel.draft == versions[at]
    expect easel.can_undo() == (at > 0) and easel.can_redo() == (at < versions.size - 1)
  }
}
