// A district as its maker draws it. It has the awnings, and its clues are worked out from those.
import json { Json }
import ./clues { is_solution }
import ./district { District, Lot, Sign, Street }
import ./forecast { Forecast }
import ./routes { Cells, is_least_soaking, is_route, is_step, soaking }

part lemmas/draft
part lemmas/resizing

pub const train_seats = 26

pub type DraftSide = Int where 4 <= it <= 8

// What has been painted on a cell.
pub type Plot = awning | open | building | person | station
pub Plot is Json

// `signs` says of each street whether it has one, in the order of `street_at`.
pub type Draft {
  pub readonly side: DraftSide,
  pub readonly plots: List<Plot>,
  pub readonly signs: List<Bool>,
}
  claim @plots.size == @side * @side and @signs.size == 2 * @side
  claim @plots.count(plot => plot == :station) == 1
  claim @plots.count(plot => plot == :person) <= train_seats

pub Draft is Json

// It's all open, with the station at the bottom left.
pub fn Draft.new(side: DraftSide = 5) -> Draft {
  claim result.side == side and not result.signs.has(true)
  claim every cell, plot in result.plots {
    plot == if cell == (side - 1) * side { Plot.station } else { Plot.open }
  }

  var plots = List.filled(side * side, Plot.open)
  plots[(side - 1) * side] = :station
  Draft { side, plots, signs: List.filled(2 * side, false) }
}

// The draft of a district that has these awnings, or none if it couldn't be drawn.
pub fn Draft.of(district: District, awnings: [Bool]) -> Draft? {
  require awnings.size == district.lots.size
  claim (result is not none)
    == (4 <= district.side <= 8
      and district.lots.count(lot => lot == :station) == 1
      and district.lots.count(lot => lot is :person(_)) <= 26)

  side = try DraftSide.of(district.side)
  plots = List.filled_by(awnings.size, cell => plot_on(district.lots[cell], awnings[cell]))
  if plots.count(plot => plot == :station) != 1 { return none }
  if plots.count(plot => plot == :person) > train_seats { return none }

  signs =
    List.filled_by(2 * side, place => district.signs.any(it => it.street == street_at(side, place)))
  Draft { side, plots, signs }
}

table plot_on(lot: Lot, is_covered: Bool) -> Plot {
  :paving    | true  => :awning
  :paving    | false => :open
  :building  | _     => :building
  :person(_) | _     => :person
  :station   | _     => :station
}

// The rows from the top come first, and then the columns from the left.
pub fn street_at(side: Int, place: Int) -> Street {
  if place < side { :row(place) } else { :column(place - side) }
}

pub fn Draft.count(self, wanted: Plot) -> Int { @plots.count(plot => plot == wanted) }

// Returns false if it's refused because the train is full.
pub fn Draft.paint(edit self, cell: Int, plot: Plot) -> Bool {
  require 0 <= cell < @plots.size
  spec under = old @plots[cell]
  claim result
    == not (plot == :person and under is not :person | :station and old @count(:person) == 26)
  claim @side == old @side and @signs == old @signs

  // Nothing paints over the station.
  claim @plots[cell] == if result and under != :station { plot } else { under }

  // No other cell changes, except that the station leaves an open one behind.
  claim every other, was in old @plots {
    other == cell
      or @plots[other] == if was == :station and plot == :station { Plot.open } else { was }
  }

  if @plots[cell] == plot or @plots[cell] == :station { return true }
  if plot == :person and @count(:person) == train_seats { return false }
  if plot == :station {
    @plots[@plots.find(:station) else panic("there's no station")] = :open
  }

  @plots[cell] = plot
  true
}

pub fn Draft.toggle_sign(edit self, place: Int) {
  require 0 <= place < @signs.size
  claim @plots == old @plots and @signs == (old @signs).with_item_at(place, not old @signs[place])

  @signs[place] = not @signs[place]
}

// The same drawing at another size, fixed at the bottom left.
pub fn Draft.resized(self, side: DraftSide) -> Draft {
  spec kept = plots_kept(self, side)
  claim result.side == side

  // Each cell has what it had, unless it gets a station that would have been lost.
  claim if kept.has(:station) { result.plots == kept }
  claim every cell, plot in result.plots { plot == kept[cell] or plot == :station }

  // Nothing that was painted makes way for the station while there's an open cell.
  claim if kept.has(:open) {
    every cell, plot in kept { plot == :open or result.plots[cell] == plot }
  }

  // Rows are counted from the bottom here, and new streets have no signs.
  claim every index in 0..side {
    result.signs[side - 1 - index] == (index < @side and @signs[@side - 1 - index])
      and result.signs[side + index] == (index < @side and @signs[@side + index])
  }

  // Each row moves down by this many, which is negative for a smaller size.
  shift = side - @side
  var plots = @plots_at_size(side)

  // A draft has to have a station, so one that's cut off comes back in.
  if not plots.has(:station) {
    was = @plots.find(:station) else panic("there's no station")
    plots[site_for_station(plots, side, was / @side + shift, was % @side)] = :station
  }

  signs = List.filled_by(2 * side, place => match street_at(side, place) {
    :row(index) => index >= shift and @signs[index - shift]
    :column(index) => index < @side and @signs[@side + index]
  })

  Draft { side, plots, signs }
}

fn Draft.plots_at_size(self, side: DraftSide) -> List<Plot> {
  claim result == plots_kept(self, side)
  claim adds_no_person_or_station(result, @plots)

  var plots = List<Plot>()
  for row in 0..side {
    invariant plots.size == row * side
    invariant every cell, plot in plots { plot == plot_kept(self, side, cell) }
    invariant adds_no_person_or_station(plots, @plots[..max(row + @side - side, 0) * @side])

    start = (row + @side - side) * @side
    if start >= 0 { plots.extend(@plots[start..start + min(side, @side)]) }
    plots.grow_by((row + 1) * side - plots.size, :open)
  }

  plots
}

// The nearest open cell to a spot off the map, or the nearest of all if none is open.
fn site_for_station(plots: [Plot], side: DraftSide, row: Int, column: Int) -> Int {
  distances =
    List.filled_by(plots.size, cell => (cell / side - row).abs() + (cell % side - column).abs())
  cells = List.filled_by(plots.size, cell => cell)
  cells.min_by(cell => (plots[cell] != :open, distances[cell])) else panic("there are no cells")
}

pub fn Draft.awnings(self) -> List<Bool> { @plots.map(plot => plot == :awning) }

table lot_for(plot: Plot) -> Lot {
  :awning or :open => :paving
  :building        => :building
  :person          => :person(0)
  :station         => :station
}

// The map without its clues: it has no signs, and 0 for each number.
pub fn Draft.plan(self) -> District {
  District { side: @side, lots: @plots.map(plot => lot_for(plot)), signs: [] }
}

// Whether no route leads from this cell to the station.
pub spec fn Draft.is_cut_off(self, cell: Int) -> Bool {
  every route: Cells { not is_route(@plan(), cell, route.cells) }
}

// The number that someone on each cell would have. It's none where they'd be walled in.
pub fn Draft.numbers(self) -> List<Int?> {
  claim result.size == @plots.size
  claim every cell, number in result {
    if number is some(wet) {
      is_least_soaking(@plan(), @awnings(), cell, wet)
    } else {
      @is_cut_off(cell)
    }
  }

  forecast = Forecast(@plan(), @awnings())
  List.filled_by(@plots.size, cell => forecast.least_soaking(cell))
}

// The sign that a street has, or would have.
pub fn Draft.sign_at(self, place: Int) -> Sign {
  street = street_at(@side, place)
  Sign { street, awnings: @plan().awnings_on(street, @awnings()) }
}

// What a player would be given. It's only for a draft in which nobody is walled in.
pub fn Draft.district(self) -> District {
  claim result.side == @side
  claim every cell, plot in @plots { plot_on(result.lots[cell], plot == :awning) == plot }
  claim every place, has_sign in @signs {
    has_sign == any sign in result.signs { sign.street == street_at(@side, place) }
  }

  // Every number and count is right for the draft's awnings.
  claim is_solution(result, @awnings())

  numbers = @numbers()
  lots = List.filled_by(@plots.size, cell => match @plots[cell] {
    :person => Lot.person(numbers[cell] else panic("someone is walled in"))
    else => lot_for(@plots[cell])
  })

  places = List.filled_by(@signs.size, place => place).filter(place => @signs[place])
  district = District { side: @side, lots, signs: places.map(place => @sign_at(place)) }
  proof clues_change_no_soaking(@plan(), district, @awnings())
  district
}

// A clue that a draft could be given: a sign in one of its places, or a person on a cell.
pub type Clue = sign(place: Int) | person(cell: Int)

pub spec fn Draft.has_room_for(self, clue: Clue) -> Bool {
  match clue {
    :sign(place) => @signs.get(place) == false
    :person(cell) =>
      @plots.get(cell) == Plot.open and @count(:person) < 26 and not @is_cut_off(cell)
  }
}

// Those that it has room for, in the order in which ties between them go.
pub fn Draft.spare_clues(self) -> List<Clue> {
  claim every clue in result { @has_room_for(clue) }

  var clues = List<Clue>()
  for place, is_there in @signs {
    if not is_there { clues.push(:sign(place)) }
  }

  if @count(:person) == train_seats { return clues }
  for cell, number in @numbers() {
    if @plots[cell] == :open and number is not none { clues.push(:person(cell)) }
  }

  clues
}

pub fn Draft.with_clue(self, clue: Clue) -> Draft {
  var draft = copy self
  match clue {
    :sign(place) => draft.signs[place] = true
    :person(cell) => if not draft.paint(cell, :person) { panic("the train is full") }
  }

  draft
}
