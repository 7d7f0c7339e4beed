// What the player has decided so far. There's a mark for every cell, but only those on paving
// count.
import json { Json }
import ./district { District, Lot }
import ./routes { includes }

pub type Mark = undecided | awning | open
pub Mark is Json

pub spec fn Mark.opposite(self) -> Mark {
  if self == :awning { :open } else { :awning }
}

pub fn blank_marks(district: District) -> List<Mark> {
  List.filled(district.lots.size, Mark.undecided)
}

// Whether there's a mark for each cell, and only paving has been decided.
pub spec fn fits_map(district: District, marks: [Mark]) -> Bool {
  marks.size == district.lots.size
    and every cell, lot in district.lots { lot == :paving or marks[cell] == :undecided }
}

// These marks, without any that aren't on paving.
pub fn on_paving(district: District, marks: [Mark]) -> List<Mark> {
  require marks.size == district.lots.size
  claim fits_map(district, result)
  claim if fits_map(district, marks) { result == marks }

  List.filled_by(marks.size, cell => if district.lots[cell] == :paving {
    marks[cell]
  } else {
    Mark.undecided
  })
}

pub fn count_undecided(district: District, marks: [Mark]) -> Int {
  district.cells().count(cell => district.lots[cell] == :paving and marks[cell] == :undecided)
}

// The layout in which every undecided cell is covered.
pub fn most_awnings(district: District, marks: [Mark]) -> List<Bool> {
  require marks.size == district.lots.size

  List.filled_by(marks.size, cell => district.lots[cell] == :paving and marks[cell] != :open)
}

// The layout in which every undecided cell is open.
pub fn fewest_awnings(district: District, marks: [Mark]) -> List<Bool> {
  require marks.size == district.lots.size

  List.filled_by(marks.size, cell => district.lots[cell] == :paving and marks[cell] == :awning)
}

// Whether the player could reach this layout without taking back a mark.
pub spec fn can_become(district: District, marks: [Mark], awnings: [Bool]) -> Bool {
  marks.size == district.lots.size
    and includes(most_awnings(district, marks), awnings)
    and includes(awnings, fewest_awnings(district, marks))
}

// Whether `later` has every mark that `earlier` has.
pub spec fn builds_on(district: District, later: [Mark], earlier: [Mark]) -> Bool {
  later.size == district.lots.size
    and earlier.size == district.lots.size
    and includes(most_awnings(district, earlier), most_awnings(district, later))
    and includes(fewest_awnings(district, later), fewest_awnings(district, earlier))
}

pub spec fn is_undecided(district: District, marks: [Mark], cell: Int) -> Bool {
  district.lots.get(cell) == Lot.paving and marks.get(cell) == Mark.undecided
}
