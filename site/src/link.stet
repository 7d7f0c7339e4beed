// Writes a district as what follows `?play=`, and reads it back. README.md gives the form.
import ./district { District, Lot, Side, Sign }
import ./draft { DraftSide, street_at }

part lemmas/link

const prefix = "home"
const numerals = "0123456789ABCDEFGHIJKLMNOPQRSTUVWXYZabcdefghijklmno"
const no_sign = 'x'

// Where the link has a cell's character. The signs follow on, as if they were two more rows.
fn position(side: Side, cell: Int) -> Int { prefix.size + cell / side + 1 + cell }

fn link_size(side: Side) -> Int { prefix.size + (side + 2) * (side + 1) }

pub fn link_to(district: District) -> Text {
  claim has_shape(result.bytes, district.side) and result.size <= 94
  claim every symbol in result.bytes { is_letter_or_digit(symbol) or symbol == '-' }
  claim every at, symbol in symbols_for(district) { result[position(district.side, at)] == symbol }

  side = DraftSide.of(district.side) else panic("no draft is of this size")
  symbols = symbols_for(district)
  var link: Text = prefix
  for at, symbol in symbols {
    invariant link.size == prefix.size + at + (at + side - 1) / side
    invariant if at > side { link[prefix.size + 1 + side] == '-' }
    invariant every index in prefix.size + 1..prefix.size + 1 + min(at, side) { link[index] != '-' }

    if at % side == 0 { link.push('-') }
    link.push(symbol)
  }

  link
}

// It reads only what `link_to` writes, so no district has a second link. The district may still be
// unfit to play.
pub fn read_link(link: Str) -> District? {
  claim if result is some(district) {
    link_to(district) == link and has_shape(link.bytes, district.side)
  }

  side = try DraftSide.of(link.bytes.count(symbol => symbol == '-') - 2)
  if link.size != link_size(side) { return none }

  var lots = List<Lot>(), signs = List<Sign>()
  for cell in 0..side * side { lots.push(try lot_from(link[position(side, cell)])) }
  for place in 0..2 * side {
    awnings = numerals.bytes.find(link[position(side, side * side + place)]) else continue
    signs.push(Sign { street: street_at(side, place), awnings })
  }

  district = District { side, lots, signs }
  if link_to(district) == link { district } else { none }
}

fn count_on_sign(district: District, place: Int) -> Int? {
  district.signs.first_where(sign => sign.street == street_at(district.side, place))?.awnings
}

// One for each cell, and then one for each street.
fn symbols_for(district: District) -> List<u8> {
  claim result.size == district.lots.size + 2 * district.side
  claim every symbol in result { is_letter_or_digit(symbol) }
  claim every cell, lot in district.lots { lot_from(result[cell]) == lot }
  claim every place in 0..2 * district.side {
    numerals.bytes.find(result[district.lots.size + place]) == count_on_sign(district, place)
  }

  signs = List.filled_by(2 * district.side, place => {
    numerals[count_on_sign(district, place) else return no_sign]
  })

  district.lots.map(lot => symbol_for(lot)) + signs
}

fn symbol_for(lot: Lot) -> u8 {
  claim is_letter_or_digit(result) and lot_from(result) == lot

  match lot {
    :paving => 'p'
    :station => 's'
    :building => 'x'
    :person(number) => numerals[number]
  }
}

fn lot_from(symbol: u8) -> Lot? {
  match symbol {
    'p' => :paving
    's' => :station
    'x' => :building
    else => :person(try numerals.bytes.find(symbol))
  }
}
