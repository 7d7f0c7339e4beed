import ./marks { Mark }

// Reads marks such as "A.o/.../...", where `A` is an awning and `o` is open.
pub fn marks_from(picture: Str) -> List<Mark> {
  picture.replace("/", "").bytes.map(symbol => match symbol {
    'A' => Mark.awning
    'o' => Mark.open
    else => Mark.undecided
  })
}
