// What's beside the draft: its verdict, the tools and its link.
import icons { Icon }
import ./draft { Plot }
import ./fairness { Fairness }
import ./maker
import ./panel { SidePanel }
import ./person { Person }
import ./scenery { Awning, Building, Puddle, Station }
import ./toolbar { BrushButton, HistoryButtons }

pub view DraftPanel() {
  <SidePanel>
    <h2>"Make your own"</h2>
    <Verdict/>
    <p class="remark" role="status">
      if maker.add_clue.running {
        "Looking for a clue…"
      } else {
        <span key={maker.presses}>{maker.remark}</span>
      }
    </p>
    <div class="brushes" role="group" aria-label="Brush">
      <PlotBrush plot={:awning} label="Awning"><Awning/></PlotBrush>
      <PlotBrush plot={:open} label="Open"><Puddle/></PlotBrush>
      <PlotBrush plot={:building} label="Building"><Building variety={1}/></PlotBrush>
      <PlotBrush plot={:person} label="Person"><Person number={2} variety={0}/></PlotBrush>
      <PlotBrush plot={:station} label="Station"><Station/></PlotBrush>
    </div>
    <div class="sizes segmented" role="group" aria-label="Size">
      for side in 4..=8 {
        <button aria-pressed={maker.draft.side == side} on.click={maker.resize(side)}>
          "{side} × {side}"
        </button>
      }
    </div>
    <div class="row">
      <button disabled={maker.rings.is_empty()} on.click={maker.add_clue()}>
        <Icon name={icons.lightbulb}/>"Add a clue"
      </button>
      <HistoryButtons
        can_undo={maker.easel.can_undo()}
        can_redo={maker.easel.can_redo()}
        is_blank={maker.easel.is_blank()}
        on.undo={maker.undo()}
        on.redo={maker.redo()}
        on.start_over={maker.start_over()}
      />
    </div>
  </SidePanel>
}

view Verdict() {
  <p
    class="verdict"
    class.fair={maker.fairness == Fairness.fair}
    class.pending={maker.fairness is none}
    role="status"
  >
    match maker.fairness {
      none => <span class="spinner"></span>
      some(:fair) => <Icon name={icons.circle_check}/>
      some(:unclear(_)) => <Icon class="ring" name={icons.circle}/>
      else => <Icon name={icons.pencil}/>
    }
    <span class="words">{maker.fairness?.words(maker.draft) else "Checking…"}</span>
  </p>
}

view PlotBrush(plot: Plot, label: Str, children: view()) {
  <BrushButton
    class="plot"
    label={label}
    aria-pressed={maker.brush == plot}
    on.click={maker.choose_brush(plot)}
  >
    children()
  </BrushButton>
}
