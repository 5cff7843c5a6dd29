// The OVERWRITTEN lines, for unissued warnings that a SET takes away.
import tasks
import server/scenarios { move_clock }
import ./harness {
  body_of, early, issue, one_is_due, outdated, restart_with, run, sample_with_gale_at, send, set,
  set_wind, uncovered, unindented, warnings, with_breeze,
}

with scenarios

test "a forecaster who fills in a breeze is told of the storm that it overwrites" {
  with_breeze(hours: 168, () => {
    issue(:full("+24"), 1)
    run("bo", ["SELECT 11 +30 +36", "SET wind nw 26"])
    run("ann", ["SELECT all now +48"])
    expect set("wind sw 9 waves 2 vis 20000") == [
      "  OVERWRITTEN: gale, Stad to Ona, Fri 12-18.",
      "  OVERWRITTEN: storm, Stad to Ona, Fri 12-18.",
    ]

    expect set("wind sw 9 waves 2 vis 20000").is_empty()
    expect warnings() == ["OK warnings at bulletin 1"]
  })
}

test "OVERWRITTEN lines come last, and leave out what's in force or still reached" {
  with_breeze(hours: 168, () => {
    set_wind(17, "11 +6 +12")
    issue(:full("+12"), 1)
    set_wind(26, "11-12 +6 +15")
    expect set("waves 3") == ["  2 stretches need an amendment to bulletin 1: CHECK says why"]
    expect set("wind nw 17") == [
      one_is_due,
      uncovered("gale", "2027-01-07T18"),
      "  OVERWRITTEN: storm, Stad to Frøya, Thu 12-21.",
    ]

    expect set("wind sw 8") == [
      one_is_due,
      "  OVERWRITTEN: gale, Stad to Ona, Thu 18-21.",
      "  OVERWRITTEN: gale, Ona to Frøya, Thu 12-21.",
    ]
  })
}

test "after an outdated line, OVERWRITTEN lines count no warning as in force" {
  with_breeze(hours: 168, () => {
    set_wind(17, "11 +6 +12")
    issue(:full("+24"), 1)
    restart_with(sample_with_gale_at(16))
    run("ann", ["SELECT 11 now +24"])
    expect set("wind sw 8") == ["  {outdated}", "  OVERWRITTEN: gale, Stad to Ona, Thu 12-18."]
  })
}

test "after an early line, OVERWRITTEN lines count no warning as in force" {
  with_breeze(hours: 168, () => {
    set_wind(17, "11 +6 +12")
    move_clock(3h)
    issue(:full("+12"), 1)
    move_clock(-3h)
    expect set("wind sw 8") == ["  {early}", "  OVERWRITTEN: gale, Stad to Ona, Thu 12-18."]
  })
}

test "missing values don't stop OVERWRITTEN lines, in the bulletin's hours or in their own" {
  with_breeze(() => {
    issue(:full("+12"), 1)
    move_clock(200h)  // An edit on a clock that's this fast drops its stretch's values.
    set_wind(8, "1 now +1")
    move_clock(-200h)

    set_wind(17, "11 +30 +36")
    lines = set("wind calm")
    expect lines[0].starts_with("  gap: stretch 1 ")
    expect lines[1..] == ["  OVERWRITTEN: gale, Stad to Ona, Fri 12-18."]
  })
}

test "of two forecasters who overwrite a gale at once, just one is told" {
  with_breeze(() => {
    set_wind(17, "11 +6 +12")
    run("bo", ["SELECT all now +24"])
    replies =
      simulate(only: [], () => tasks.map(["ann", "bo"], name => send(name, "SET wind calm")))
    expect replies
        .flat_map(reply => unindented(reply))
        .filter(line => not line.starts_with("OK set"))
      == ["OVERWRITTEN: gale, Stad to Ona, Thu 12-18."]
  })
}

test "a gale that's lowered as it's being approved is either issued or overwritten" {
  with_breeze(() => {
    set_wind(17, "11 +6 +12")
    run("bo", ["PROOF +24"])
    commands = [("ann", "SET wind sw 8"), ("bo", "APPROVE")]
    replies = simulate(only: [], () => tasks.map(commands, ((name, line)) => send(name, line)))
    if replies[1].starts_with("ERR stale") {
      expect body_of(replies[0]) == "  OVERWRITTEN: gale, Stad to Ona, Thu 12-18."
    } else {
      expect replies[1] == "OK issued bulletin 1" and body_of(replies[0]) == one_is_due
    }
  })
}
