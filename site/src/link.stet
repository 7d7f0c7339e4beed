// Writes a district as what follows `?play=`, and reads it back. README.md gives the form.
import ./district { District, Lot, Sign }
import ./draft { DraftSide, street_at }

const prefix = "home"
const numerals = "0123456789ABCDEFGHIJKLMNOPQRSTUVWXYZabcdefghijklmno"
const no_sign = 'x'

// Where the link has a cell's character. The signs follow on, as if they were two more rows.
fn position(side: DraftSide, cell: Int) -> Int { prefix.size + cell / side + 1 + cell }

fn link_size(side: DraftSide) -> Int { prefix.size + (side + 2) * (side + 1) }

pub fn link_to(district: District) -> Text {
  side = DraftSide.of(district.side) else panic("no draft is of this size")
  signs = List.filled_by(2 * side, place => {
    sign = district.signs.first_where(it => it.street == street_at(side, place)) else return no_sign
    numerals[sign.awnings]
  })

  var link: Text = prefix
  for at, symbol in district.lots.map(lot => symbol_for(lot)) + signs {
    if at % side == 0 { link.push('-') }
    link.push(symbol)
  }

  link
}

// It reads only what `link_to` writes, so no district has a second link. The district may still be
// unfit to play.
pub fn read_link(link: Str) -> District? {
  side = try DraftSide.of(link.bytes.count(symbol => symbol == '-') - 2)
  if link.size != link_size(side) { return none }

  var lots = List<Lot>(), signs = List<Sign>()
  for cell in 0..side * side { lots.push(try lot_from(link[position(side, cell)])) }
  for place in 0..2 * side {
    awnings = numerals.bytes.find(link[position(side, side * side + place)]) else continue
    signs.push(Sign { street: street_at(side, place), awnings })
  }

  district = District { side, lots, signs }
  if link_to(district) == link { district } else { none }
}

fn symbol_for(lot: Lot) -> u8 {
  match lot {
    :paving => 'p'
    :station => 's'
    :building => 'x'
    :person(number) => numerals[number]
  }
}

fn lot_from(symbol: u8) -> Lot? {
  match symbol {
    'p' => :paving
    's' => :station
    'x' => :building
    else => :person(try numerals.bytes.find(symbol))
  }
}
