import ./samples { sea }

fn is_match(a: Conditions, b: Conditions) -> Bool {
  Summary.of(a).join(Summary.of(b)).is_uniform(samples.tolerances, samples.thresholds)
}

test "values match up to the tolerances" {
  expect is_match(sea(200, 8, 2), sea(230, 11, 2.5))
  expect not is_match(sea(200, 8, 2), each(sea(231, 8, 2), sea(200, 12, 2), sea(200, 8, 2.6)))
}

test "directions match across north" {
  expect is_match(sea(345, 8), sea(15, 8)) and is_match(sea(15, 8), sea(345, 8))
  expect not is_match(sea(344, 8), sea(15, 8))
}

test "values on either side of a warning's threshold don't match, however close" {
  expect not is_match(sea(200, 14), sea(200, 15))
  expect not is_match(sea(200, 8, 6.9), sea(200, 8, 7))
  expect not is_match(sea(200, 8, 2, 200), sea(200, 8, 2, 201))
  expect is_match(sea(200, 15, 7, 50), sea(200, 18, 7.5, 200))
}

test "visibility matches within its class" {
  expect is_match(sea(200, 8, 2, 1001), sea(200, 8, 2, 4000))
  expect not is_match(sea(200, 8, 2, 4000), sea(200, 8, 2, 4001))
}

test "a calm matches only a calm" {
  expect is_match(sea(0, 0), sea(0, 0)) and not is_match(sea(0, 0), sea(0, 1))
}
