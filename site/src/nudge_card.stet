import icons { Icon }
import ./game
import ./hint_card { HintCard }
import ./nudge { Nudge }

// One button serves every stage of a nudge, so it keeps its place and the focus.
pub view NudgeButton() {
  <button on.click={game.nudge_further()}>
    <Icon name={icons.lightbulb}/>
    match game.hint {
      some(:nudge(_, false)) => "Tell me more"
      some(:nudge(_, true)) => "Mark it for me"
      else => "Give me a nudge"
    }
  </button>
}

pub view NudgeCard(nudge: Nudge, is_explained: Bool) {
  <HintCard title="A nudge">
    <div class="nudge" role="status">
      if is_explained { {nudge.explanation} } else { {nudge.pointer} }
    </div>
  </HintCard>
}
