// Judges each clue against the player's marks.
import ./district { District, Sign }
import ./forecast { Forecast, Goal, can_reach }
import ./marks { Mark, builds_on, can_become, fewest_awnings, most_awnings }
import ./routes { can_get_home, is_least_soaking, numbers_fit }

// The rules of the puzzle.
pub spec fn is_solution(district: District, awnings: [Bool]) -> Bool {
  awnings.size == district.lots.size
    and every cell, lot in district.lots { lot == :paving or not awnings[cell] }
    and every sign in district.signs { district.awnings_on(sign.street, awnings) == sign.awnings }
    and numbers_fit(district, awnings)
}

// Whether some mark has to be taken back, since no solution has them all.
pub spec fn is_dead_end(district: District, marks: [Mark]) -> Bool {
  not any answer: [Bool] {
    is_solution(district, answer) and can_become(district, marks, answer)
  }
}

// Whether a person's number is outside their range, by the routes to this goal.
pub spec fn breaks_number(district: District, marks: [Mark], cell: Int, goal: Goal) -> Bool {
  require marks.size == district.lots.size

  district.lots.get(cell) is some(:person(number))
    and (not can_reach(district, most_awnings(district, marks), goal, cell, number)
      or can_reach(district, fewest_awnings(district, marks), goal, cell, number - 1))
}

// Whether a street has too many awnings for its sign, or too little room for them.
pub spec fn breaks_sign(district: District, marks: [Mark], sign: Sign) -> Bool {
  require marks.size == district.lots.size

  district.awnings_on(sign.street, fewest_awnings(district, marks)) > sign.awnings
    or district.awnings_on(sign.street, most_awnings(district, marks)) < sign.awnings
}

// What a clue asks for, and the range that the marks still leave for it.
pub data Reading { wanted: Int, low: Int, high: Int }

// Whether this is a person's number and their exact range, by the routes to this goal.
pub spec fn Reading.is_of_person(
  self,
  district: District,
  marks: [Mark],
  cell: Int,
  goal: Goal,
) -> Bool {
  require marks.size == district.lots.size

  district.lots.get(cell) is some(:person(number))
    and @wanted == number
    and can_reach(district, most_awnings(district, marks), goal, cell, @low)
    and not can_reach(district, most_awnings(district, marks), goal, cell, @low - 1)
    and can_reach(district, fewest_awnings(district, marks), goal, cell, @high)
    and not can_reach(district, fewest_awnings(district, marks), goal, cell, @high - 1)
}

// The page draws a broken clue in red. One that's met holds however the rest is decided.
pub type Verdict = broken | possible | met

pub fn Reading.verdict(self) -> Verdict {
  claim (result == :broken) == not (@low <= @wanted <= @high)
  claim (result == :met) == (@low == @wanted and @high == @wanted)

  if @wanted < @low or @wanted > @high { return :broken }
  if @low == @high { :met } else { :possible }
}

// The two extremes that some marks allow: every undecided cell covered, and every one open.
pub type Outlook {
  pub readonly district: District,
  pub readonly marks: List<Mark>,
  pub readonly best: Forecast,
  pub readonly worst: Forecast,
}
  claim @marks.size == @district.lots.size and @best.goal == @worst.goal
  claim @best.district == @district and @best.awnings == most_awnings(@district, @marks)
  claim @worst.district == @district and @worst.awnings == fewest_awnings(@district, @marks)

pub fn Outlook.new(district: District, marks: [Mark], goal: Goal = :station) -> Outlook {
  require marks.size == district.lots.size
  claim result.district == district and result.marks == marks and result.best.goal == goal

  best = Forecast(district, most_awnings(district, marks), goal)
  worst = Forecast(district, fewest_awnings(district, marks), goal)
  Outlook { district, marks, best, worst }
}

pub fn Outlook.read_person(self, cell: Int) -> Reading {
  require @district.has(cell)
  claim @district.lots[cell] is :person(shown) and result.wanted == shown
  claim result.is_of_person(@district, @marks, cell, @best.goal)
  claim if @best.goal == :station {
    is_least_soaking(@district, most_awnings(@district, @marks), cell, result.low)
      and is_least_soaking(@district, fewest_awnings(@district, @marks), cell, result.high)
  }

  // However the rest is decided, the person's soaking is within the range.
  claim every layout: [Bool] {
    if @best.goal == :station and can_become(@district, @marks, layout) {
      can_get_home(@district, layout, cell, result.high)
        and not can_get_home(@district, layout, cell, result.low - 1)
    }
  }

  // A player who has made no mistake is never told that they have.
  claim if result.verdict() == :broken { is_dead_end(@district, @marks) }

  // More marks never mend a broken number.
  claim (result.verdict() == :broken) == breaks_number(@district, @marks, cell, @best.goal)
  claim every later: [Mark] {
    if result.verdict() == :broken and builds_on(@district, later, @marks) {
      breaks_number(@district, later, cell, @best.goal)
    }
  }

  :person(number) = @district.lots[cell] else panic("nobody stands here")
  Reading {
    wanted: number,
    low: @best.soaking_of_person(cell),
    high: @worst.soaking_of_person(cell),
  }
}

pub fn read_sign(district: District, marks: [Mark], sign: Sign) -> Reading {
  require marks.size == district.lots.size
  claim result.wanted == sign.awnings
    and result.low == district.awnings_on(sign.street, fewest_awnings(district, marks))
    and result.high == district.awnings_on(sign.street, most_awnings(district, marks))
  claim if district.signs.has(sign) and result.verdict() == :broken { is_dead_end(district, marks) }
  claim (result.verdict() == :broken) == breaks_sign(district, marks, sign)
  claim every later: [Mark] {
    if result.verdict() == :broken and builds_on(district, later, marks) {
      breaks_sign(district, later, sign)
    }
  }

  // A green sign is right however the rest is decided.
  claim every layout: [Bool] {
    if result.verdict() == :met and can_become(district, marks, layout) {
      district.awnings_on(sign.street, layout) == sign.awnings
    }
  }

  Reading {
    wanted: sign.awnings,
    low: district.awnings_on(sign.street, fewest_awnings(district, marks)),
    high: district.awnings_on(sign.street, most_awnings(district, marks)),
  }
}

// What a sign's label says after its counts.
pub fn remark_on_sign(district: District, marks: [Mark], sign: Sign) -> Text? {
  require marks.size == district.lots.size
  spec marked = district.awnings_on(sign.street, fewest_awnings(district, marks))
  spec room = district.awnings_on(sign.street, most_awnings(district, marks))
  claim (result == "Met.") == (marked == sign.awnings and room == sign.awnings)
  claim (result == "Broken: too many.") == (marked > sign.awnings)
  claim (result == "Broken: too little room.") == (room < sign.awnings)
  claim (result is none) == (marked <= sign.awnings <= room and marked < room)

  reading = read_sign(district, marks, sign)
  match reading.verdict() {
    :met => "Met."
    :broken if reading.low > reading.wanted => "Broken: too many."
    :broken => "Broken: too little room."
    :possible => none
  }
}

pub fn Outlook.count_broken(self) -> Int {
  claim result
    == @district.people().count(cell => breaks_number(@district, @marks, cell, @best.goal))
      + @district.signs.count(sign => breaks_sign(@district, @marks, sign))

  @district.people().count(cell => @read_person(cell).verdict() == :broken)
    + @district.signs.count(sign => read_sign(@district, @marks, sign).verdict() == :broken)
}

// Whether the awnings that are marked solve the puzzle. There's no need to mark the open cells.
pub fn is_solved(district: District, marks: [Mark]) -> Bool {
  require marks.size == district.lots.size
  claim result == is_solution(district, fewest_awnings(district, marks))

  awnings = fewest_awnings(district, marks)
  forecast = Forecast(district, awnings)
  for cell, lot in district.lots {
    if lot is :person(number) and forecast.least_soaking(cell) != number { return false }
  }

  district.signs.all(sign => district.awnings_on(sign.street, awnings) == sign.awnings)
}
