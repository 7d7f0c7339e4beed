import ./sketch { district_from }

test "a runner waits, moves evenly from cell to cell, and stops at the station" {
  district = district_from("1 . / # S")
  runner = Runner { start: 0, route: [1, 3], drops: [0, 1, 1], sets_off: 1.0 }
  for (time, expected) in [(0.5, "50,50"), (1.1, "75,50"), (1.6, "150,100"), (9.0, "150,150")] {
    (x, y) = position(district, runner, time)
    expect "{x.to_fixed(0)},{y.to_fixed(0)}" == expected
  }
}
