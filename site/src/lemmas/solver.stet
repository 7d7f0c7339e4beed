part of solver

// Whether this method decides none of the cells before `end`.
spec fn decides_none(district: District, marks: [Mark], method: Method, end: Int) -> Bool {
  require marks.size == district.lots.size

  every cell in 0..end {
    if is_undecided(district, marks, cell) { allows_both(district, marks, cell, method) }
  }
}

// If the other mark breaks a clue now and from now on, then whoever goes on until nothing follows
// can neither leave this cell undecided, nor give it the other mark without a mistake.
proof fn forced_mark_is_made(
  district: District,
  marks: [Mark],
  cell: Int,
  forced: Mark,
  other: Mark,
  method: Method,
) {
  require marks.size == district.lots.size, is_undecided(district, marks, cell)
  require forced != :undecided, other != :undecided, forced != other
  require is_dead_end(district, marks.with_item_at(cell, other))
  require every later: [Mark] {
    if builds_on(district, later, marks.with_item_at(cell, other)) {
      breaks_clue(district, later, method)
    }
  }

  claim leads_to(district, marks, marks.with_item_at(cell, forced))

  prove every last: [Mark] {
    if builds_on(district, last, marks)
        and not is_dead_end(district, last)
        and nothing_follows(district, last) {
      builds_on(district, last, marks.with_item_at(cell, forced))
    }
  } by {
    if last[cell] == :undecided {
      prove builds_on(district, last.with_item_at(cell, other), marks.with_item_at(cell, other))
      prove allows_both(district, last, cell, method)
    }

    if last[cell] == other {
      prove builds_on(district, last, marks.with_item_at(cell, other))
      prove is_dead_end(district, last)
    }

    prove last[cell] == forced
  }
}
