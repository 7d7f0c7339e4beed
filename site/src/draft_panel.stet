// What's beside the draft: its fairness, the tools and its link.
import icons { Icon }
import ./clue_search
import ./draft { Plot }
import ./judging
import ./maker
import ./person { Person }
import ./remarks
import ./scenery { Awning, Building, Cobbles, Puddle, Station }
import ./sharing
import ./side_panel { SidePanel }
import ./tool_buttons { BrushButton, HistoryButtons }

pub view DraftPanel() {
  <SidePanel>
    <h2>"Make your own"</h2>
    <FairnessReport/>
    <div class="brushes" role="group" aria-label="Brush">
      <PlotBrush plot={:awning} label="Awning"><Awning/></PlotBrush>
      <PlotBrush plot={:open} label="Open"><Puddle/></PlotBrush>
      <PlotBrush plot={:building} label="Building"><Cobbles/><Building variety={0}/></PlotBrush>
      <PlotBrush plot={:person} label="Person"><Puddle/><Person number={2} variety={0}/></PlotBrush>
      <PlotBrush plot={:station} label="Station"><Station/></PlotBrush>
    </div>
    <div class="row">
      <button disabled={judging.ringed_cells.is_empty()} on.click={clue_search.add_best_clue()}>
        <Icon name={icons.lightbulb}/>"Add a clue"
      </button>
      <HistoryButtons
        can_undo={maker.easel.can_undo()}
        can_redo={maker.easel.can_redo()}
        is_blank={maker.easel.is_blank()}
        on.undo={maker.undo()}
        on.redo={maker.redo()}
        on.start_over={maker.start_over()}
      />
    </div>
    <div class="sizes segmented" role="group" aria-label="Size">
      for side in 4..=8 {
        <button aria-pressed={maker.draft.side == side} on.click={maker.resize(side)}>
          "{side} × {side}"
        </button>
      }
    </div>
    <Sharing/>
    <p class="advice">
      <strong>"Paint the answer, "</strong>
      "and the numbers follow. Click a + for a sign. Your friend will see everything but the awnings."
    </p>
  </SidePanel>
}

// This and the next keep one height whatever they say, so that they never slide the map.
view FairnessReport() {
  <div
    class="report"
    class.fair={sharing.slug is not none}
    class.pending={judging.fairness is none}
  >
    match judging.fairness {
      none => <span class="spinner"></span>
      some(:fair) => <Icon name={icons.circle_check}/>
      some(:unclear(_)) => <Icon class="ringed" name={icons.circle}/>
      else => <Icon name={icons.pencil}/>
    }
    <div>
      <p class="verdict" role="status">{judging.fairness?.words(maker.draft) else "Checking…"}</p>
      <p class="remark" role="status">
        if clue_search.add_best_clue.running {
          "Looking for a clue…"
        } else {
          <span key={remarks.count}>{remarks.latest}</span>
        }
      </p>
    </div>
  </div>
}

view Sharing() {
  <div class="sharing">
    <button class="primary" disabled={sharing.slug is none} on.click={sharing.play()}>
      <Icon name={icons.play}/>"Play it"
    </button>
    <button disabled={sharing.slug is none} on.click={sharing.copy_link()}>
      <Icon name={icons.link}/>"Copy link"
    </button>
    if sharing.address is some(address) {
      <input class="address" readonly aria-label="Link" value={address}/>
    } else {
      <p class="address">"A fair district gets a link to share."</p>
    }
  </div>
}

view PlotBrush(plot: Plot, label: Str, children: view()) {
  <BrushButton
    class="plot"
    label={label}
    aria-pressed={maker.brush == plot}
    on.click={maker.choose_brush(plot)}
  >
    children()
  </BrushButton>
}
