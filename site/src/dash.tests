import test_tabs { BrowserTab, becomes_true, css, wait }
import ./generator { Weather }
import ./levels { LessonNumber, Level }
import ./names { cell_name }
import ./test_helpers/playing { click_cells, drawing, open_level }
import ./test_helpers/puzzles { first_puzzle }

fn check_runners(puzzle: Puzzle) {
  runners = line_up(puzzle)
  expect runners.map(runner => runner.start).sorted() == puzzle.district.people()
  for place, runner in runners {
    expect puzzle.district.lots[runner.start] == :person(runner.soaking())
    expect place == 0 or runner.arrives() - runners[place - 1].arrives() > 0.29
  }
}

test "runners arrive one at a time, exactly as wet as their numbers" (lesson: LessonNumber) {
  check_runners(Level.lesson(lesson).puzzle())
}

test "in every weather, runners arrive one at a time, exactly as wet as their numbers" {
  check_runners(first_puzzle(each(Weather.all)))
}

fn solve_second_lesson(tab: BrowserTab) { click_cells(tab, "B1 A1 A2 A3 A4 B4") }

test "everyone runs a driest route, counting drops as they go" with test_tabs {
  tab = open_level("lesson-2")
  solve_second_lesson(tab)
  expect tab.texts(css(".tally")) == ["3 people took 11 steps, 2 of them in the rain."]
  wait(700ms)
  for drops in ["0", "1", "2"] {
    expect tab.texts(css(".runner[data-from='7']")) == [drops]
    expect tab.texts(css(".runner[data-from='2']")) == ["0"]
    wait(400ms)
  }

  wait(2s)
  expect tab.count(css(".runner")) == 0
  expect tab.attribute(css(".track[data-from='7']"), "points")
    == "350,150 250,150 250,250 250,350 250,350"
  expect tab.attribute(css(".track[data-from='2']"), "points")
    == "250,50 150,50 50,50 50,150 50,250 50,350 150,350 250,350 250,350"
}

test "the dash can be run again, undone or left partway" with test_tabs {
  tab = open_level("lesson-2")
  solve_second_lesson(tab)
  wait(1s)
  tab.click("Run again")
  wait(700ms)
  expect tab.count(css(".runner")) == 3
  tab.click("Undo")
  expect tab.count(css(".runner, .track, .tally")) == 0 and drawing(tab) == "AAp#/A#.p/A#+#/A.S#"
  tab.click("Redo")
  tab.click("Next puzzle")
  wait(700ms)
  expect tab.texts(css("h2")) == ["Lesson 3: Street signs"]
    and tab.count(css(".runner, .track")) == 0
}

test "the dash isn't played after a reload, or if the player wants less motion" with test_tabs {
  set_time_limit(120s)
  wants_less_motion = each(true, false)
  tab = open_level("lesson-2")
  tab.set_reduced_motion(wants_less_motion)
  solve_second_lesson(tab)
  if not wants_less_motion { tab.reload() }
  wait(700ms)
  expect tab.count(css(".runner")) == 0 and tab.count(css(".gone")) == 3
}

test "the train fills as people arrive, and the rain stops" with test_tabs {
  tab = open_level("lesson-2")
  expect tab.count(css(".seat")) == 3 and tab.count(css(".passenger")) == 0
  solve_second_lesson(tab)
  wait(2s)
  expect tab.texts(css(".passenger")) == ["0", "2"] and tab.count(css(".rain.over")) == 0
  wait(2s)
  expect tab.texts(css(".passenger")) == ["0", "2", "0"] and tab.count(css(".rain.over")) == 1
}

test "going back to a solved map doesn't resume its dash" with test_tabs {
  tab = open_level("lesson-2")
  solve_second_lesson(tab)
  tab.click("Next puzzle")
  tab.back()
  expect tab.texts(css(".gone")) == ["0", "2", "0"] and tab.count(css(".passenger")) == 3
}

test "on a large map, each track that's drawn runs to the station, as wet as its number"
    with test_tabs {
  set_time_limit(120s)
  puzzle = first_puzzle(:cloudburst)
  district = puzzle.district
  tab = open_level("cloudburst-1")
  tab.set_frame_rate(10)
  for cell, is_covered in puzzle.answer {
    if is_covered { click_cells(tab, cell_name(district, cell)) }
  }

  expect becomes_true(30s, () => tab.count(css(".passenger")) == 18)
  expect tab.count(css(".track")) == 18
  station = try district.lots.find(:station)
  for start in district.people() {
    // The track's last point is where the runner is, which repeats the station.
    cells =
      cells_under(try tab.attribute(css(".track[data-from='{start}']"), "points"), district.side)
    expect cells[0] == start and cells[cells.size - 2..] == [station, station]
    expect cells.all(cell => district.lots[cell] != :building)
    wet = cells[1..].count(cell => cell != station and not puzzle.answer[cell])
    expect district.lots[start] == :person(wet)
    expect tab.texts(css("[data-cell='{start}'] .gone")) == ["{wet}"]
  }
}

fn cells_under(points: Str, side: Int) -> List<Int> {
  points.split(' ').list().map(point => {
    [x, y] = point.split(',').list().filter_map(it => it.to_int()) else panic("bad point")
    y / 100 * side + x / 100
  })
}
