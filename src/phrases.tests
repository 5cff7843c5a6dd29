import ./samples { sea }
import ./weather { Conditions }

fn around(a: Conditions, b: Conditions) -> Summary { Summary.of(a).join(Summary.of(b)) }

fn change(before: Conditions, after: Conditions) -> Text {
  describe(Summary.of(before), Summary.of(after), samples.bergen.warnings)
}

test "a first period gives every element, with its range" {
  expect describe(none, around(sea(10, 8, 2, 1500), sea(340, 10, 2.5, 4000)), [])
    == "Wind north-northwest to north 8 to 10 m/s. Waves 2 to 2.5 m. Visibility poor, 1.5 to 4 km."
  expect describe(none, Summary.of(sea(0, 0, 0, 100)), samples.bergen.warnings)
    == "WARNING: dense fog. Wind calm. Waves 0 m. Visibility very poor, 100 m."
}

test "a later period gives only what has changed" {
  expect change(sea(225, 8), sea(315, 12)) == "Wind veering northwest, increasing 12 m/s."
  expect change(sea(225, 8, 3), sea(225, 4, 1)) == "Wind decreasing 4 m/s. Waves subsiding 1 m."
  expect change(sea(225, 8, 2, 800), sea(225, 8, 4, 10_000))
    == "Waves building 4 m. Visibility improving moderate, 10 km."
  expect change(sea(225, 8), sea(225, 8, 2, 3000)) == "Visibility deteriorating poor, 3 km."
  expect change(sea(220, 8), sea(230, 8)) == "Little change."
}

test "the wind veers and backs the short way, across north too" {
  expect change(sea(315, 8), sea(45, 8)) == "Wind veering northeast."
  expect change(sea(45, 8), sea(315, 8)) == "Wind backing northwest."
  expect change(sea(90, 8), sea(270, 8)) == "Wind becoming west."
  expect change(sea(270, 8), sea(90, 8)) == "Wind becoming east."
}

test "a calm neither veers nor backs" {
  expect change(sea(225, 3), sea(0, 0)) == "Wind falling calm."
  expect change(sea(0, 0), sea(0, 3)) == "Wind rising north 3 m/s."
}

test "ranges that overlap have no trend" {
  expect describe(around(sea(180, 8), sea(210, 11)), around(sea(200, 9), sea(225, 11)), [])
    == "Wind becoming south-southwest to southwest, becoming 9 to 11 m/s."
}

test "a warning is repeated while it holds" {
  expect change(sea(225, 26, 6), sea(225, 26, 10))
    == "WARNING: gale. WARNING: storm. WARNING: high seas. Waves building 10 m."
}
