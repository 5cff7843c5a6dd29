// When a block's CANCELLED lines are summed up, and when they're exact.
import server/scenarios { move_clock }
import ./harness { issue, latest_block, run, set_wind, warnings, with_breeze }

with scenarios

test "a front that fizzles out is called off in a line for each warning" {
  with_breeze(() => {
    run("ann", ["SELECT all +24 +48", "SET wind sw 8 waves 2 vis 20000"])
    for step in 0..9 {
      stretches = "{4 + 2 * step}-{5 + 2 * step}"
      set_wind(17, "{stretches} +{22 + step} +{33 + step}")
      run("ann", ["SELECT {stretches} +{27 + step} +{33 + step}", "SET wind nw 26 waves 8"])
    }

    expect warnings().count(line => line.contains("UNISSUED")) == 27
    issue(:full("+48"), 1)
    run("ann", ["SELECT all now +48", "SET wind sw 8 waves 2"])
    issue(each(:amendment, :full("+48")), 2)
    expect latest_block() == [
      "No warnings.",
      "CANCELLED: gale, Lindesnes to Torsvåg, Fri 04-23.",
      "CANCELLED: storm, Lindesnes to Torsvåg, Fri 09-23.",
      "CANCELLED: high seas, Lindesnes to Torsvåg, Fri 09-23.",
    ]
  })
}

test "neighbors that lose a warning in different hours share a line, which isn't repeated" {
  with_breeze(() => {
    set_wind(17, "11 +6 +12")
    set_wind(17, "12 +7 +13")
    set_wind(17, "13 +8 +14")
    issue(:full("+24"), 1)
    set_wind(8, "11-13 now +24")
    issue(:amendment, 2)
    expect latest_block() == ["No warnings.", "CANCELLED: gale, Stad to Halten, Thu 12-20."]
    issue(:full("+24"), 3)
    expect latest_block() == ["No warnings."]
  })
}

test "a cancellation's label runs from the first hour that's lost through the last" {
  with_breeze(() => {
    set_wind(17, "11 +2 +4")
    set_wind(17, "11 +10 +12")
    issue(:full("+12"), 1)
    set_wind(8, "11 now +12")
    issue(:full("+24"), 2)
    expect latest_block() == ["No warnings.", "CANCELLED: gale, Stad to Ona, Thu 08-18."]
  })
}

test "cancellations go by warning and then along the coast, with a line for each run" {
  with_breeze(() => {
    set_wind(17, "11 +8 +14")
    set_wind(17, "12 +6 +12")
    set_wind(17, "14 +3 +5")
    run("ann", ["SELECT 1 +3 +5", "SET vis 200", "SELECT 2 +4 +6", "SET vis 200"])
    issue(:full("+24"), 1)
    run("ann", ["SELECT all now +24", "SET wind sw 8 vis 20000"])
    issue(:amendment, 2)
    expect latest_block() == [
      "No warnings.",
      "CANCELLED: gale, Stad to Frøya, Thu 12-20.",
      "CANCELLED: gale, Halten to Rørvik, Thu 09-11.",
      "CANCELLED: dense fog, Swedish border to Lyngør, Thu 09-12.",
    ]
  })
}

test "a storm's cancellation is summed up over a gale that stays" {
  with_breeze(() => {
    set_wind(26, "11 +6 +12")
    set_wind(26, "12 +8 +14")
    issue(:full("+24"), 1)
    set_wind(17, "11 +6 +12")
    set_wind(17, "12 +8 +14")
    issue(:amendment, 2)
    expect latest_block() == [
      "WARNING: gale, Stad to Frøya, Thu 12-20, in part.",
      "CANCELLED: storm, Stad to Frøya, Thu 12-20.",
    ]
  })
}

test "a cancellation is summed up while the same warning stays elsewhere" {
  with_breeze(() => {
    set_wind(17, "11 +6 +12")
    set_wind(17, "12 +8 +14")
    set_wind(17, "20 +6 +12")
    issue(:full("+24"), 1)
    set_wind(8, "11-12 now +24")
    issue(:amendment, 2)
    expect latest_block() == [
      "WARNING: gale, Andenes to Hekkingen, Thu 12-18.",
      "CANCELLED: gale, Stad to Frøya, Thu 12-20.",
    ]
  })
}

test "hours that are over add neither stretches nor hours to a cancellation" {
  with_breeze(() => {
    set_wind(17, "11 now +6")
    set_wind(17, "12 +4 +8")
    set_wind(17, "13 now +2")
    issue(:full("+12"), 1)
    move_clock(3h)
    set_wind(8, "11-13 now +9")
    issue(:amendment, 2)
    expect latest_block() == ["No warnings.", "CANCELLED: gale, Stad to Frøya, Thu 09-14."]
  })
}

test "a run's cancellation isn't summed up over a gale that stays in force, but other runs' are" {
  with_breeze(() => {
    set_wind(17, "11-12 +6 +12")
    set_wind(17, "14 +2 +4")
    set_wind(17, "15 +3 +5")
    issue(:full("+24"), 1)
    set_wind(8, "11 +6 +12")
    set_wind(8, "12 +6 +9")
    set_wind(8, "14-15 now +24")
    issue(each(:amendment, :full("+24")), 2)
    expect latest_block() == [
      "WARNING: gale, Ona to Frøya, Thu 15-18.",
      "CANCELLED: gale, Stad to Ona, Thu 12-18.",
      "CANCELLED: gale, Ona to Frøya, Thu 12-15.",
      "CANCELLED: gale, Halten to Sandnessjøen, Thu 08-11.",
    ]
  })
}

test "a cancellation isn't summed up over a gale that the same bulletin brings in" {
  with_breeze(() => {
    set_wind(17, "11 +2 +4")
    set_wind(17, "11 +10 +12")
    issue(:full("+24"), 1)
    set_wind(8, "11 now +24")
    set_wind(17, "11 +6 +7")
    issue(each(:amendment, :full("+24")), 2)
    expect latest_block() == [
      "NEW WARNING: gale, Stad to Ona, Thu 12-13.",
      "CANCELLED: gale, Stad to Ona, Thu 08-10, Thu 16-18.",
    ]
  })
}

test "a cancellation is summed up though a gale stays just outside its stretches and hours" {
  with_breeze(() => {
    set_wind(17, "10-13 +5 +6")
    set_wind(17, "10-13 +14 +15")
    for stretch in [10, 13] { set_wind(17, "{stretch} +6 +14") }
    set_wind(17, "11 +6 +12")
    set_wind(17, "12 +8 +14")
    issue(:full("+24"), 1)
    set_wind(8, "11-12 +6 +14")
    issue(:amendment, 2)
    expect latest_block() == [
      "WARNING: gale, Bulandet to Halten, Thu 11-21, in part.",
      "CANCELLED: gale, Stad to Frøya, Thu 12-20.",
    ]
  })
}
