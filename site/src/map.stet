// The district as it stands: its cells, and the signs and initials round its edge.
import ./clues { Outlook, read_sign, remark_on_sign }
import ./district { District, Street }
import ./geometry { cell_size, far_margin, middle_of, move_to, move_to_sign }
import ./marks { Mark }
import ./names { street_initial, street_name }
import ./person { Person }
import ./scenery { Awning, Building, Cobbles, Ground, Puddle, Station }
import ./stamp { Stamp }

pub view Tiles(district: District, marks: [Mark]) {
  for cell, lot in district.lots if lot != :station key cell {
    <g class="tile" data-cell={cell} transform={move_to(district, cell)} aria-hidden="true">
      match lot {
        :building => <Building variety={cell}/>
        :station => {}
        :person(_) => <Ground class="spot"/>
        :paving => match marks[cell] {
          :undecided => <Cobbles/>
          :awning => <Awning/>
          :open => <Puddle/>
        }
      }
    </g>
  }
}

// The station and the people are layers of their own, so that no route's line is drawn over them.
pub view Stations(district: District) {
  for cell, lot in district.lots if lot == :station key cell {
    <g class="tile" data-cell={cell} transform={move_to(district, cell)} aria-hidden="true">
      <Station/>
    </g>
  }
}

pub view Crowd(outlook: Outlook) {
  <g class="crowd" aria-hidden="true">
    for cell in outlook.district.people() {
      reading = outlook.read_person(cell)
      <g data-cell={cell} transform={move_to(outlook.district, cell)}>
        <Person number={reading.wanted} variety={cell} verdict={reading.verdict()}/>
      </g>
    }
  </g>
}

// An initial is at the other end of its street from any sign, so that it isn't taken for a count.
pub view Initials(side: Int) {
  edge = side * cell_size + far_margin / 2

  for index in 0..side {
    <Initial street={:column(index)} x={middle_of(index)} y={edge}/>
  }
  for index in 0..side {
    <Initial street={:row(index)} x={edge} y={middle_of(index)}/>
  }
}

view Initial(street: Street, x: Int, y: Int) {
  <text class="initial" x={x} y={y} aria-hidden="true">{street_initial(street)}</text>
}

pub view Signs(outlook: Outlook) {
  for index in 0..outlook.district.side {
    <StreetEnd outlook={outlook} street={:column(index)}/>
  }
  for index in 0..outlook.district.side {
    <StreetEnd outlook={outlook} street={:row(index)}/>
  }
}

// A street's sign, if it has one.
view StreetEnd(outlook: Outlook, street: Street) {
  if outlook.district.signs.first_where(it => it.street == street) is some(sign) {
    reading = read_sign(outlook.district, outlook.marks, sign)
    counts = "{street_name(street)} has {sign.awnings.with_noun("awning", "awnings")}. You've marked {reading.low}."
    remark = remark_on_sign(outlook.district, outlook.marks, sign)
    summary = if remark is some(words) { "{counts} {words}" } else { counts }

    // An open tooltip doesn't follow its element's words, so new words get a new element.
    <g
      key={summary}
      class="sign"
      data-verdict={reading.verdict().name}
      transform={move_to_sign(street)}
      role="img"
      aria-label={summary}
      data-tip={summary}
    >
      <Signboard count={sign.awnings}/>
      <Stamp verdict={reading.verdict()} x={19} y={-23}/>
    </g>
  }
}

pub view Signboard(count: Int) {
  <rect class="face" x="-22" y="-22" width="44" height="48" rx="6"/>
  <path
    class="cloth"
    d="M-21-27h42l4 10a5 5 0 0 1-10 0a5 5 0 0 1-10 0a5 5 0 0 1-10 0a5 5 0 0 1-10 0a5 5 0 0 1-10 0z"
  />
  <path class="stripes" d="M-13-27h9l-1 10a5 5 0 0 1-10 0zM4-27h9l2 10a5 5 0 0 1-10 0z"/>
  <text class="count" y="8">{count}</text>
}
