// Which trends a bulletin names between one period and the next.
import server/scenarios
import ./harness { body_of, run, send, with_breeze }

with scenarios

// Gives the sample coast the same values for 12 hours, and runs `edits`. The reply to `proof` then
// has to have just one area, with two periods of six hours.
fn expect_periods(
  edits: [Str],
  first: Str,
  second: Str,
  proof: Str = "PROOF +12",
  area: Str = "Swedish border to Russian border",
) {
  with_breeze(hours: 12, () => {
    run("ann", edits)
    paragraphs = body_of(send("ann", proof))
    expect paragraphs.split_text("\n\n").filter(paragraph => paragraph.contains("    Thu "))
      == ["  {area}\n    Thu 06-12: {first}\n    Thu 12-18: {second}"]
  })
}

test "a gale that holds on one stretch isn't said to decrease" {
  expect_periods(
    ["SET wind sw 18", "SELECT all +6 +12", "SET vis 3000", "SELECT 2-27 +6 +12", "SET wind sw 15"],
    first: "WARNING: gale. Wind southwest 18 m/s. Waves 2 m. Visibility good, 20 km.",
    second: "WARNING: gale. Wind becoming 15 to 18 m/s. Visibility deteriorating poor, 3 km.",
  )
}

test "a wind that stays at the top of its range isn't said to increase" {
  expect_periods(
    ["SELECT all +3 +12", "SET wind sw 11", "SELECT all +6 +12", "SET waves 3"],
    first: "Wind southwest 8 to 11 m/s. Waves 2 m. Visibility good, 20 km.",
    second: "Wind becoming 11 m/s. Waves building 3 m.",
  )
}

test "a wind that's just above its earlier range increases" {
  expect_periods(
    ["SELECT all +3 +6", "SET wind sw 11", "SELECT all +6 +12", "SET wind sw 12"],
    first: "Wind southwest 8 to 11 m/s. Waves 2 m. Visibility good, 20 km.",
    second: "Wind increasing 12 m/s.",
  )
}

test "waves and visibility that stay at an end of their ranges have no trend" {
  expect_periods(
    ["SELECT all +3 +12", "SET waves 2.5 vis 15000", "SELECT all +6 +12", "SET wind sw 14"],
    first: "Wind southwest 8 m/s. Waves 2 to 2.5 m. Visibility good, 15 to 20 km.",
    second: "Wind increasing 14 m/s. Waves becoming 2.5 m. Visibility becoming good, 15 km.",
  )
}

test "a wind that has one direction in both periods isn't said to veer" {
  expect_periods(
    [
      "SET wind 340 8", "SELECT all +3 +12", "SET wind 360 8", "SELECT all +9 +12", "SET wind 20 8",
      "SELECT all +6 +12", "SET waves 3",
    ],
    first: "Wind north-northwest to north 8 m/s. Waves 2 m. Visibility good, 20 km.",
    second: "Wind becoming north to north-northeast. Waves building 3 m.",
  )
}

test "one degree is enough to veer, even within a compass point" {
  expect_periods(
    [
      "SET wind 340 8", "SELECT all +3 +12", "SET wind 360 8", "SELECT all +9 +12", "SET wind 20 8",
      "SELECT all +6 +12", "SET waves 3", "SELECT all +6 +9", "SET wind 1 8",
    ],
    first: "Wind north-northwest to north 8 m/s. Waves 2 m. Visibility good, 20 km.",
    second: "Wind veering north to north-northeast. Waves building 3 m.",
  )
}

test "a wind that has one direction in both periods isn't said to back" {
  expect_periods(
    [
      "SET wind 20 8", "SELECT all +3 +12", "SET wind 360 8", "SELECT all +9 +12", "SET wind 340 8",
      "SELECT all +6 +12", "SET waves 3",
    ],
    first: "Wind north to north-northeast 8 m/s. Waves 2 m. Visibility good, 20 km.",
    second: "Wind becoming north-northwest to north. Waves building 3 m.",
  )
}

test "an amendment names no trend between ranges that share a value" {
  expect_periods(
    [
      "PROOF +12", "APPROVE", "SELECT 5 +3 +12", "SET waves 1.5", "SELECT 5 +6 +12",
      "SET wind sw 14",
    ],
    first: "Wind southwest 8 m/s. Waves 1.5 to 2 m. Visibility good, 20 km.",
    second: "Wind increasing 14 m/s. Waves becoming 1.5 m.",
    proof: "PROOF",
    area: "Åna-Sira to Obrestad",
  )
}
