// Keeps the draft's fairness up to date.
import worker
import ./fairness { Fairness, JudgedDraft, judge, plain_fault }
import ./maker
import ./screen

// A small draft is judged well within a frame. A large one would make painting stutter, so it goes
// to a worker, and until that answers its fairness is none.
pub live needs_worker = maker.draft.side > 6
var judged: JudgedDraft? = none

pub live fairness: Fairness? = if @needs_worker {
  @judged?.fairness_of(maker.draft) else plain_fault(maker.draft)
} else {
  judge(maker.draft)
}

pub live ringed_cells = @fairness?.rings() else []

task judge_in_worker {
  run while screen.is_making and @fairness is none
  restart on maker.draft

  drawn = maker.draft
  from_worker = await worker.run(() => JudgedDraft(drawn))
  @judged = from_worker else JudgedDraft(drawn)
}

// For a draft that has been judged already, and so needn't wait.
pub fn remember(judged: JudgedDraft) { @judged = judged }
