// What a draft keeps when its size changes.
part of draft

// What's under a cell of a map of this size, when the two maps' bottom left corners meet.
// Beyond the draft's edges it's all open.
spec fn plot_kept(draft: Draft, side: DraftSide, cell: Int) -> Plot {
  (up, across) = (side - 1 - cell / side, cell % side)
  if up >= draft.side or across >= draft.side { return :open }
  draft.plots[(draft.side - 1 - up) * draft.side + across]
}

spec fn plots_kept(draft: Draft, side: DraftSide) -> [Plot] {
  range_list(0, side * side).map(cell => plot_kept(draft, side, cell))
}

spec fn adds_no_person_or_station(plots: [Plot], source: [Plot]) -> Bool {
  plots.count(plot => plot == :person) <= source.count(plot => plot == :person)
    and plots.count(plot => plot == :station) <= source.count(plot => plot == :station)
}

pub proof fn larger_and_back_is_the_same(draft: Draft, side: DraftSide) {
  require side >= draft.side
  claim draft.resized(side).resized(draft.side) == draft

  prove every cell, plot in draft.plots {
    plots_kept(draft, side)[(cell / draft.side + side - draft.side) * side + cell % draft.side]
      == plot
  }

  larger = draft.resized(side)
  prove larger.plots == plots_kept(draft, side)
  prove every cell, plot in draft.plots { plot_kept(larger, draft.side, cell) == plot }
  prove plots_kept(larger, draft.side) == draft.plots
}
