// Keeps the draft's verdict up to date.
import worker
import ./fairness { Fairness, Judgment, judge, plain_fault }
import ./maker
import ./screen

// A small draft is judged well within a frame. A large one would make painting stutter, so it goes
// to a worker, and until that answers it has no verdict.
pub live needs_worker = maker.draft.side > 6
var judgment: Judgment? = none

pub live fairness: Fairness? = if @needs_worker {
  @judgment?.of(maker.draft) else plain_fault(maker.draft)
} else {
  judge(maker.draft)
}

pub live ringed_cells = @fairness?.rings() else []

task judge_in_worker {
  run while screen.is_making and @fairness is none
  restart on maker.draft

  drawn = maker.draft
  from_worker = await worker.run(() => Judgment(drawn))
  @judgment = from_worker else Judgment(drawn)
}

// For a draft that has been judged already, and so needn't wait.
pub fn remember(judgment: Judgment) { @judgment = judgment }
