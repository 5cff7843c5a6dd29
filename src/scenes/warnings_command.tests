// What WARNINGS lists as in force and as unissued.
import tasks
import server/scenarios { move_clock }
import ./harness { block_of, issue, run, send, set_wind, warnings, with_breeze }

with scenarios

test "UNISSUED lines aren't summed up" {
  with_breeze(() => {
    issue(:full("+24"), 1)
    set_wind(17, "11 +2 +4")
    set_wind(17, "11 +6 +12")
    set_wind(17, "12 +7 +13")
    expect warnings() == [
      "  UNISSUED: gale, Stad to Ona, Thu 08-10, Thu 12-18.",
      "  UNISSUED: gale, Ona to Frøya, Thu 13-19.",
      "OK warnings at bulletin 1",
    ]
  })
}

test "WARNINGS shows a colleague what's in force and what's unissued, and keeps proof mode" {
  with_breeze(() => {
    set_wind(17, "11 +6 +12")
    issue(:full("+12"), 1)
    set_wind(17, "11-12 +6 +15")
    run("ann", ["SELECT 3 +30 +36", "SET waves 7"])
    expect block_of(send("bo", "PROOF")) == ["NEW WARNING: gale, Stad to Frøya, Thu 12-18."]
    expect warnings("bo") == [
      "  WARNING: gale, Stad to Ona, Thu 12-18.",
      "  UNISSUED: gale, Stad to Ona, Thu 18-21.",
      "  UNISSUED: gale, Ona to Frøya, Thu 12-21.",
      "  UNISSUED: high seas, Lyngør to Lindesnes, Fri 12-18.",
      "OK warnings at bulletin 1",
    ]

    expect send("bo", "APPROVE") == "OK issued bulletin 2"
    expect warnings("bo") == [
      "  WARNING: gale, Stad to Frøya, Thu 12-18.",
      "  UNISSUED: gale, Stad to Frøya, Thu 18-21.",
      "  UNISSUED: high seas, Lyngør to Lindesnes, Fri 12-18.",
      "OK warnings at bulletin 2",
    ]
  })
}

test "with nothing issued, every warning is unissued, and WARNINGS keeps the selection" {
  with_breeze(() => {
    set_wind(25, "11 +6 +12")
    expect send("ann", "WARNINGS now") == "ERR usage: WARNINGS"
    expect warnings() == [
      "  UNISSUED: gale, Stad to Ona, Thu 12-18.",
      "  UNISSUED: storm, Stad to Ona, Thu 12-18.",
      "OK no bulletin is in force",
    ]
    expect send("ann", "SET waves 3") == "OK set Stad to Ona, 2027-01-07T12 until 2027-01-07T18"
  })
}

test "WARNINGS looks just a week ahead, and a gap doesn't stop it" {
  with_breeze(() => {
    set_wind(17, "11 +6 +12")
    issue(:full("+12"), 1)
    move_clock(2h)
    set_wind(17, "3 +165 +168")
    move_clock(198h)  // An edit on a clock that's this fast drops its stretch's values.
    set_wind(17, "11 now +1")
    move_clock(-200h)

    expect send("ann", "CHECK").starts_with("ERR gap")
    expect warnings() == [
      "  WARNING: gale, Stad to Ona, Thu 12-18.",
      "  UNISSUED: gale, Lyngør to Lindesnes, next Thu 05-06.",
      "OK warnings at bulletin 1",
    ]
  })
}

test "while a gale is being approved, WARNINGS has it either as unissued or as in force" {
  with_breeze(() => {
    issue(:full("+12"), 1)
    set_wind(17, "11 +6 +12")
    run("ann", ["PROOF"])
    commands = [("ann", "APPROVE"), ("bo", "WARNINGS")]
    replies = simulate(only: [], () => tasks.map(commands, ((name, line)) => send(name, line)))
    expect [
      "  UNISSUED: gale, Stad to Ona, Thu 12-18.\nOK warnings at bulletin 1",
      "  WARNING: gale, Stad to Ona, Thu 12-18.\nOK warnings at bulletin 2",
    ].has(replies[1])
  })
}
