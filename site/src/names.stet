// What the page calls people, streets and cells.
import ./district { District, Street }

const people: List<Text> = [
  "Ada", "Bo", "Cleo", "Dev", "Edie", "Finn", "Gita", "Hugo", "Ines", "Jun", "Kofi", "Lena", "Milo",
  "Nia", "Omar", "Pia", "Quinn", "Rosa", "Sami", "Tess", "Umar", "Vera", "Wren", "Xia", "Yuri",
  "Zoe",
]

const lanes: List<Text> = [
  "Apple", "Baker", "Candle", "Draper", "Eel", "Fig", "Ginger", "Honey", "Ink",
]

const ordinals: List<Text> = [
  "First", "Second", "Third", "Fourth", "Fifth", "Sixth", "Seventh", "Eighth", "Ninth",
]

// People are named alphabetically, in reading order.
pub fn person_name(district: District, cell: Int) -> Text {
  people[district.lots[..cell].count(lot => lot is :person(_)) % people.size]
}

pub fn street_name(street: Street) -> Text {
  match street {
    :row(index) => "{ordinals[index]} Street"
    :column(index) => "{lanes[index]} Lane"
  }
}

// What's written at the edge of the map, such as 3 for Third Street and C for Candle Lane.
pub fn street_initial(street: Street) -> Text {
  match street {
    :row(index) => "{index + 1}"
    :column(index) => lanes[index].first_bytes(1)
  }
}

pub fn cell_name(district: District, cell: Int) -> Text {
  street_initial(:column(district.column(cell))) + street_initial(:row(district.row(cell)))
}
