import ./office { Config }
import ./samples { bergen, sea }

fn why(issued: Conditions, current: Conditions) -> List<Reason> { reasons(issued, current, bergen) }

test "a change counts from its threshold on, in either direction" {
  expect why(sea(200, 9, 2), sea(244, 13, 3.4)) == []
  expect why(sea(200, 9, 2), sea(245, 14, 3.5)) == [:shift(45), :speed(9, 14), :waves(2, 3.5)]
  expect why(sea(245, 14, 3.5), sea(200, 9, 2)) == [:shift(-45), :speed(14, 9), :waves(3.5, 2)]
}

test "a shift is measured the short way across north" {
  expect why(sea(350, 10), sea(10, 10)) == [] and why(sea(10, 10), sea(350, 10)) == []
  expect why(sea(340, 10), sea(25, 10)) == [:shift(45)]
}

test "a light wind may shift freely, and a calm has no direction to shift from" {
  expect why(sea(90, 5), sea(270, 5)) == [] and why(sea(90, 5), sea(270, 6)) == [:shift(180)]
  expect why(sea(0, 0), sea(180, 8)) == [:speed(0, 8)]
}

test "visibility counts when it crosses a step" {
  expect why(sea(200, 9, 2, 50_000), sea(200, 9, 2, 4001)) == []
  expect why(sea(200, 9, 2, 4001), sea(200, 9, 2, 4000)) == [:visibility(4001, 4000)]
}

test "the smallest change counts if it starts or ends a warning" {
  expect why(sea(200, 14), sea(200, 15)) == [:gains("gale")]
  expect why(sea(200, 9, 7), sea(200, 9, 6.9)) == [:loses("high seas")]
}

test "a warning that has two thresholds is gained once, in the place of the first" {
  thresholds = samples.thresholds + [Threshold { name: "gale", at: :waves(7) }]
  two_gales = Office(Config { ..samples.config, thresholds })
  expect reasons(sea(200, 14, 6.9), sea(200, each(14, 15), 7), two_gales)
    == [:gains("gale"), :gains("high seas")]
}

test "only the stretches that need it take their new values" {
  issued = Grid { hours: 2, rows: [[sea(200, 5), sea(200, 5)], [sea(200, 5), sea(200, 5)]] }
  current = Grid { hours: 2, rows: [[sea(200, 9), sea(200, 9)], [sea(200, 6), sea(200, 10)]] }
  expect plan(issued, current, bergen) == Amendment {
    is_needed: [false, true],
    values: Grid { hours: 2, rows: [issued.rows[0], current.rows[1]] },
  }
}
