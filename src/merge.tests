import ./samples { sea }

const rules = Rules { tolerances: samples.tolerances, thresholds: samples.thresholds }

// Merges a grid of wind speeds. Each area is given as its stretches, and then its periods' hours.
fn layout(speeds: List<List<weather.Speed>>, left_out: [Int] = []) -> Text {
  grid = Grid { hours: speeds[0].size, rows: speeds.map(row => row.map(speed => sea(200, speed))) }
  wanted = List.filled_by(speeds.size, stretch => not left_out.has(stretch))
  areas(grid, wanted, rules)
    .map(area => {
      hours = area.periods.map(period => "{period.first}..{period.end}").join(" ")
      "{area.stretches.first}..{area.stretches.end}: {hours}"
    })
    .join(", ")
}

test "neighbors that match in every hour are joined" {
  expect layout([[5, 12], [6, 13], [7, 12]]) == "0..3: 0..1 1..2"
  expect layout([[5, 12], [5, 12], [5, 5]]) == "0..2: 0..1 1..2, 2..3: 0..2"
}

test "stretches that match but aren't neighbors stay apart" {
  expect layout([[5], [12], [5]]) == "0..1: 0..1, 1..2: 0..1, 2..3: 0..1"
  expect layout([[5], [5], [5]], left_out: [1]) == "0..1: 0..1, 2..3: 0..1"
}

test "a slow drift is cut at the tolerance, along the coast and over time" {
  expect layout([[5], [7], [8], [9], [11]]) == "0..3: 0..1, 3..5: 0..1"
  expect layout([[5, 7, 8, 9, 11]]) == "0..1: 0..3 3..5"
}

test "one hour of gale on one stretch stands by itself" {
  expect layout([[14, 14, 14], [14, 15, 14], [14, 14, 14]])
    == "0..1: 0..3, 1..2: 0..1 1..2 2..3, 2..3: 0..3"
}
