// What's beside the draft: its verdict, the tools and its link.
import icons { Icon }
import ./draft { Plot }
import ./maker
import ./panel { SidePanel }
import ./person { Person }
import ./scenery { Awning, Building, Cobbles, Puddle, Station }
import ./toolbar { BrushButton, HistoryButtons }

pub view DraftPanel() {
  <SidePanel>
    <h2>"Make your own"</h2>
    <Verdict/>
    <div class="brushes" role="group" aria-label="Brush">
      <PlotBrush plot={:awning} label="Awning"><Awning/></PlotBrush>
      <PlotBrush plot={:open} label="Open"><Puddle/></PlotBrush>
      <PlotBrush plot={:building} label="Building"><Cobbles/><Building variety={0}/></PlotBrush>
      <PlotBrush plot={:person} label="Person"><Puddle/><Person number={2} variety={0}/></PlotBrush>
      <PlotBrush plot={:station} label="Station"><Station/></PlotBrush>
    </div>
    <div class="row">
      <button disabled={maker.rings.is_empty()} on.click={maker.add_clue()}>
        <Icon name={icons.lightbulb}/>"Add a clue"
      </button>
      <HistoryButtons
        can_undo={maker.easel.can_undo()}
        can_redo={maker.easel.can_redo()}
        is_blank={maker.easel.is_blank()}
        on.undo={maker.undo()}
        on.redo={maker.redo()}
        on.start_over={maker.start_over()}
      />
    </div>
    <div class="sizes segmented" role="group" aria-label="Size">
      for side in 4..=8 {
        <button aria-pressed={maker.draft.side == side} on.click={maker.resize(side)}>
          "{side} × {side}"
        </button>
      }
    </div>
    <Sharing/>
    <p class="advice">
      <strong>"Paint the answer, "</strong>
      "and the numbers follow. Click a + for a sign. Your friend will see everything but the awnings."
    </p>
  </SidePanel>
}

// This and the next keep one height whatever they say, so that no verdict slides the map.
view Verdict() {
  <div class="report" class.fair={maker.link is not none} class.pending={maker.fairness is none}>
    match maker.fairness {
      none => <span class="spinner"></span>
      some(:fair) => <Icon name={icons.circle_check}/>
      some(:unclear(_)) => <Icon class="ringed" name={icons.circle}/>
      else => <Icon name={icons.pencil}/>
    }
    <div>
      <p class="verdict" role="status">{maker.fairness?.words(maker.draft) else "Checking…"}</p>
      <p class="remark" role="status">
        if maker.add_clue.running {
          "Looking for a clue…"
        } else {
          <span key={maker.presses}>{maker.remark}</span>
        }
      </p>
    </div>
  </div>
}

view Sharing() {
  <div class="sharing">
    <button class="primary" disabled={maker.link is none} on.click={maker.play()}>
      <Icon name={icons.play}/>"Play it"
    </button>
    <button disabled={maker.link is none} on.click={maker.copy_link()}>
      <Icon name={icons.link}/>"Copy link"
    </button>
    if maker.address is some(address) {
      <input class="address" readonly aria-label="Link" value={address}/>
    } else {
      <p class="address">"A fair district gets a link to share."</p>
    }
  </div>
}

view PlotBrush(plot: Plot, label: Str, children: view()) {
  <BrushButton
    class="plot"
    label={label}
    aria-pressed={maker.brush == plot}
    on.click={maker.choose_brush(plot)}
  >
    children()
  </BrushButton>
}
