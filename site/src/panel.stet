// What's beside the board: the level's name, the tools and the advice.
import ./game
import ./levels { lessons }
import ./marks { count_undecided }
import ./nudge_card { NudgeButton, NudgeCard }
import ./range_card { RangeCard }
import ./screen
import ./side_panel { SidePanel }
import ./solved_card { SolvedCard }
import ./toolbar { Toolbar }

pub view Panel() {
  <SidePanel>
    <hgroup>
      <h2>{screen.level.title()}</h2>
      <p class="standing" role="status">{standing()}</p>
    </hgroup>
    <Toolbar/>
    if game.is_solved { <SolvedCard/> } else { <NudgeButton/> }
    match game.hint {
      some(:range(cell)) => <RangeCard cell={cell}/>
      some(:nudge(nudge, is_explained)) => <NudgeCard nudge={nudge} is_explained={is_explained}/>
      none if game.is_solved => <p class="advice">
        "Click a number to trace that person's way home."
      </p>
      none => <Advice/>
    }
  </SidePanel>
}

fn standing() -> Text {
  if game.is_solved { return "Solved" }
  undecided = count_undecided(game.district, game.outlook.marks).with_noun("cell", "cells")
  broken = game.outlook.count_broken()
  if broken == 0 { return "{undecided} undecided" }
  "{undecided} undecided, {broken.with_noun("clue", "clues")} broken"
}

view Advice() {
  <div class="advice">
    <p>
      <strong>"Find the hidden awnings. "</strong>
      "Each number is the fewest open cells that its owner must enter to reach the station. Cells with an awning cost nothing."
    </p>
    if screen.level is :lesson(number) {
      <p class="lesson">{lessons[number - 1].advice}</p>
    } else {
      <p>"A sign counts the awnings in its row or column."</p>
      <p>
        <strong>"Click a person "</strong>"to see the best and worst soaking that's still possible."
      </p>
    }
  </div>
}
