// Add a clue, which looks for the clue that helps the draft most.
import worker
import ./draft { Clue, Draft }
import ./fairness { JudgedDraft, best_clue }
import ./judging
import ./maker
import ./names { cell_name, street_name }
import ./remarks

pub action add_best_clue() {
  queue if running

  if judging.fairness is not some(:unclear(_)) { return }
  drawn = maker.draft
  from_worker = if judging.needs_worker { await worker.run(() => search(drawn)) } else { none }
  if maker.draft != drawn { return }

  found = from_worker else search(drawn)
  (some(clue), some(judged)) = found else {
    remarks.say("No one clue helps.")
    return
  }

  maker.add_clue(clue)
  judging.remember(judged)
  remarks.say("Added {describe(clue)}.")
}

// This drops any presses that are waiting, too.
task abandon_at_next_move {
  restart on maker.moves

  add_best_clue.stop()
}

// The new draft is judged too, so that the button stays on, and keeps the focus, for another press.
fn search(drawn: Draft) -> (Clue?, JudgedDraft?) {
  clue = best_clue(drawn)
  (clue, clue.map(it => JudgedDraft(drawn.with_clue(it))))
}

fn describe(clue: Clue) -> Text {
  match clue {
    :sign(place) => "a sign on {street_name(maker.draft.sign_at(place).street)}"
    :person(cell) => "a person on {cell_name(maker.plan, cell)}"
  }
}
