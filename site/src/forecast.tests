import ./sketch { district_from }

fn forecast_for(sketch: Str, covered: [Int]) -> Forecast {
  district = district_from(sketch)
  Forecast(district, district.cells().map(cell => covered.has(cell)))
}

test "neither the cell that you start on nor the station is counted" {
  forecast = forecast_for("1 . S / . . . / . . .", [])
  expect forecast.district.cells().filter_map(cell => forecast.least_soaking(cell))
    == [1, 0, 0, 2, 1, 0, 3, 2, 1]
}

test "a long dry route beats a short wet one" {
  forecast = forecast_for("0 . S / . # . / . . .", [3, 6, 7, 8, 5])
  expect forecast.least_soaking(0) == 0
  expect forecast.driest_route(0) == [3, 6, 7, 8, 5, 2]
}

test "of two routes that are as dry, the shorter is taken" {
  expect forecast_for("1 . S / . # . / . . .", [3, 6, 7, 8]).driest_route(0) == [1, 2]
}

test "passing through someone's spot costs a drop, whatever their number" {
  expect forecast_for("1 7 S / # # # / . . .", []).least_soaking(0) == 1
}

test "a cell that's walled in has no way home" {
  forecast = forecast_for(". # S / # . . / . . .", [])
  expect forecast.least_soaking(0) is none and forecast.driest_route(0) is none
}
