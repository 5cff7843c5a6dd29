// These tests run the real main on a simulated network, disk and clock.
import tasks
import server/scenarios { move_clock, wait, write_bytes }
import ./scenes/harness {
  block_of, body_of, early, issue, latest_block, one_is_due, outdated, restart_with, run,
  sample_config, sample_with_gale_at, send, set, set_wind, uncovered, unindented, warnings,
  with_breeze, with_server,
}

with scenarios

test "without a valid token, the connection is closed and nothing is run" {
  with_server(() => {
    first_line = each("LOGIN token-of-eve-0123456789", "LOGIN", "SHOW")
    reply = write_bytes("eve", "{first_line}\nSELECT all now +1\nSET waves 9\n", 1s)
    expect reply.bytes().ends_with("your token\nERR login: expected LOGIN and a valid token\n")
    expect reply.is_closed()
  })
}

test "a console stays open through a quiet hour, until QUIT" {
  with_server(() => {
    wait(1h, jumps: 10)
    reply = write_bytes("ann", "\r\nquit\r\n", 1s)
    expect reply.bytes() == "OK goodbye\n" and reply.is_closed()
  })
}

test "silence closes a connection after a minute, or after 12 hours once it has signed in" {
  with_server(() => {
    expect not write_bytes("eve", "", 1s).is_closed()
    wait(50s)
    expect not write_bytes("eve", "", 1s).is_closed()
    wait(15s)
    expect send("eve", "").ends_with("ERR idle: nothing was sent for too long")

    wait(11h + 55m, jumps: 10)
    run("ann", ["COAST"])
    wait(10m, jumps: 2)
    expect write_bytes("bo", "", 1s).is_closed()
  })
}

test "a line of over 1,024 bytes closes the connection" {
  with_server(() => {
    run("ann", ["COAST".pad_end(1024)])
    reply = write_bytes("ann", "{"COAST".pad_end(1025)}\n", 1s)
    expect reply.bytes() == "ERR long: a line is at most 1024 bytes\n" and reply.is_closed()
  })
}

test "the console lists its commands and its stretches" {
  with_server(() => {
    expect send("ann", "HELP").contains("  SELECT all|N|N-M FROM UNTIL ")
    expect send("ann", "HELP").contains("\n  WARNINGS ")
    expect send("ann", "COAST") == """
        1 Lindesnes to Obrestad
        2 Obrestad to Fedje
        3 Fedje to Stad
        4 Stad to Rørvik
      OK 4 stretches
      """
  })
}

// ## WARNINGS

test "UNISSUED lines aren't summed up" {
  with_breeze(() => {
    issue(:full("+24"), 1)
    set_wind(17, "11 +2 +4")
    set_wind(17, "11 +6 +12")
    set_wind(17, "12 +7 +13")
    expect warnings() == [
      "  UNISSUED: gale, Stad to Ona, Thu 08-10, Thu 12-18.",
      "  UNISSUED: gale, Ona to Frøya, Thu 13-19.",
      "OK warnings at bulletin 1",
    ]
  })
}

test "WARNINGS shows a colleague what's in force and what's unissued, and keeps proof mode" {
  with_breeze(() => {
    set_wind(17, "11 +6 +12")
    issue(:full("+12"), 1)
    set_wind(17, "11-12 +6 +15")
    run("ann", ["SELECT 3 +30 +36", "SET waves 7"])
    expect block_of(send("bo", "PROOF")) == ["NEW WARNING: gale, Stad to Frøya, Thu 12-18."]
    expect warnings("bo") == [
      "  WARNING: gale, Stad to Ona, Thu 12-18.",
      "  UNISSUED: gale, Stad to Ona, Thu 18-21.",
      "  UNISSUED: gale, Ona to Frøya, Thu 12-21.",
      "  UNISSUED: high seas, Lyngør to Lindesnes, Fri 12-18.",
      "OK warnings at bulletin 1",
    ]

    expect send("bo", "APPROVE") == "OK issued bulletin 2"
    expect warnings("bo") == [
      "  WARNING: gale, Stad to Frøya, Thu 12-18.",
      "  UNISSUED: gale, Stad to Frøya, Thu 18-21.",
      "  UNISSUED: high seas, Lyngør to Lindesnes, Fri 12-18.",
      "OK warnings at bulletin 2",
    ]
  })
}

test "with nothing issued, every warning is unissued, and WARNINGS keeps the selection" {
  with_breeze(() => {
    set_wind(25, "11 +6 +12")
    expect send("ann", "WARNINGS now") == "ERR usage: WARNINGS"
    expect warnings() == [
      "  UNISSUED: gale, Stad to Ona, Thu 12-18.",
      "  UNISSUED: storm, Stad to Ona, Thu 12-18.",
      "OK no bulletin is in force",
    ]
    expect send("ann", "SET waves 3") == "OK set Stad to Ona, 2027-01-07T12 until 2027-01-07T18"
  })
}

test "WARNINGS looks just a week ahead, and a gap doesn't stop it" {
  with_breeze(() => {
    set_wind(17, "11 +6 +12")
    issue(:full("+12"), 1)
    move_clock(2h)
    set_wind(17, "3 +165 +168")
    move_clock(198h)  // An edit on a clock that's this fast drops its stretch's values.
    set_wind(17, "11 now +1")
    move_clock(-200h)

    expect send("ann", "CHECK").starts_with("ERR gap")
    expect warnings() == [
      "  WARNING: gale, Stad to Ona, Thu 12-18.",
      "  UNISSUED: gale, Lyngør to Lindesnes, next Thu 05-06.",
      "OK warnings at bulletin 1",
    ]
  })
}

test "while a gale is being approved, WARNINGS has it either as unissued or as in force" {
  with_breeze(() => {
    issue(:full("+12"), 1)
    set_wind(17, "11 +6 +12")
    run("ann", ["PROOF"])
    commands = [("ann", "APPROVE"), ("bo", "WARNINGS")]
    replies = simulate(only: [], () => tasks.map(commands, ((name, line)) => send(name, line)))
    expect [
      "  UNISSUED: gale, Stad to Ona, Thu 12-18.\nOK warnings at bulletin 1",
      "  WARNING: gale, Stad to Ona, Thu 12-18.\nOK warnings at bulletin 2",
    ].has(replies[1])
  })
}

// ## Unissued warnings that a SET overwrites

test "a forecaster who fills in a breeze is told of the storm that it overwrites" {
  with_breeze(hours: 168, () => {
    issue(:full("+24"), 1)
    run("bo", ["SELECT 11 +30 +36", "SET wind nw 26"])
    run("ann", ["SELECT all now +48"])
    expect set("wind sw 9 waves 2 vis 20000") == [
      "  OVERWRITTEN: gale, Stad to Ona, Fri 12-18.",
      "  OVERWRITTEN: storm, Stad to Ona, Fri 12-18.",
    ]

    expect set("wind sw 9 waves 2 vis 20000").is_empty()
    expect warnings() == ["OK warnings at bulletin 1"]
  })
}

test "OVERWRITTEN lines come last, and leave out what's in force or still reached" {
  with_breeze(hours: 168, () => {
    set_wind(17, "11 +6 +12")
    issue(:full("+12"), 1)
    set_wind(26, "11-12 +6 +15")
    expect set("waves 3") == ["  2 stretches need an amendment to bulletin 1: CHECK says why"]
    expect set("wind nw 17") == [
      one_is_due,
      uncovered("gale", "2027-01-07T18"),
      "  OVERWRITTEN: storm, Stad to Frøya, Thu 12-21.",
    ]

    expect set("wind sw 8") == [
      one_is_due,
      "  OVERWRITTEN: gale, Stad to Ona, Thu 18-21.",
      "  OVERWRITTEN: gale, Ona to Frøya, Thu 12-21.",
    ]
  })
}

test "after an outdated line, OVERWRITTEN lines count no warning as in force" {
  with_breeze(hours: 168, () => {
    set_wind(17, "11 +6 +12")
    issue(:full("+24"), 1)
    restart_with(sample_with_gale_at(16))
    run("ann", ["SELECT 11 now +24"])
    expect set("wind sw 8") == ["  {outdated}", "  OVERWRITTEN: gale, Stad to Ona, Thu 12-18."]
  })
}

test "after an early line, OVERWRITTEN lines count no warning as in force" {
  with_breeze(hours: 168, () => {
    set_wind(17, "11 +6 +12")
    move_clock(3h)
    issue(:full("+12"), 1)
    move_clock(-3h)
    expect set("wind sw 8") == ["  {early}", "  OVERWRITTEN: gale, Stad to Ona, Thu 12-18."]
  })
}

test "missing values don't stop OVERWRITTEN lines, in the bulletin's hours or in their own" {
  with_breeze(() => {
    issue(:full("+12"), 1)
    move_clock(200h)  // An edit on a clock that's this fast drops its stretch's values.
    set_wind(8, "1 now +1")
    move_clock(-200h)

    set_wind(17, "11 +30 +36")
    lines = set("wind calm")
    expect lines[0].starts_with("  gap: stretch 1 ")
    expect lines[1..] == ["  OVERWRITTEN: gale, Stad to Ona, Fri 12-18."]
  })
}

test "of two forecasters who overwrite a gale at once, just one is told" {
  with_breeze(() => {
    set_wind(17, "11 +6 +12")
    run("bo", ["SELECT all now +24"])
    replies =
      simulate(only: [], () => tasks.map(["ann", "bo"], name => send(name, "SET wind calm")))
    expect replies
        .flat_map(reply => unindented(reply))
        .filter(line => not line.starts_with("OK set"))
      == ["OVERWRITTEN: gale, Stad to Ona, Thu 12-18."]
  })
}

test "a gale that's lowered as it's being approved is either issued or overwritten" {
  with_breeze(() => {
    set_wind(17, "11 +6 +12")
    run("bo", ["PROOF +24"])
    commands = [("ann", "SET wind sw 8"), ("bo", "APPROVE")]
    replies = simulate(only: [], () => tasks.map(commands, ((name, line)) => send(name, line)))
    if replies[1].starts_with("ERR stale") {
      expect body_of(replies[0]) == "  OVERWRITTEN: gale, Stad to Ona, Thu 12-18."
    } else {
      expect replies[1] == "OK issued bulletin 1" and body_of(replies[0]) == one_is_due
    }
  })
}

// ## The day that's a week ahead

test "next week's hours don't read as today's, and lose their `next` once the day has turned" {
  with_breeze(hours: 168, () => {
    set_wind(17, "11 +163 +168")
    set_wind(17, "13 +156 +162")
    set_wind(17, "15 +156 +163")
    issue(:full("+168"), 1)
    expect latest_block() == [
      "NEW WARNING: gale, Stad to Ona, next Thu 01-06.",
      "NEW WARNING: gale, Frøya to Halten, Wed 18-24.",
      "NEW WARNING: gale, Rørvik to Sandnessjøen, Wed 18-next Thu 01.",
    ]

    bulletin = send("ann", "BULLETIN")
    areas =
      bulletin.split_text("\n\n").map(area => area.lines().map(line => "{line.cut(':').0.trim()}"))
    expect areas[2] == ["Swedish border to Stad", "Thu 06-next Thu 06"]
    expect areas[3] == ["Stad to Ona", "Thu 06-next Thu 01", "next Thu 01-06"]

    move_clock(18h)
    expect warnings() == [
      "  WARNING: gale, Stad to Ona, Thu 01-06.",
      "  WARNING: gale, Frøya to Halten, Wed 18-24.",
      "  WARNING: gale, Rørvik to Sandnessjøen, Wed 18-Thu 01.",
      "OK warnings at bulletin 1",
    ]

    expect send("ann", "BULLETIN") == bulletin
  })
}

test "UNISSUED, OVERWRITTEN and CANCELLED lines say `next` too" {
  with_breeze(hours: 168, () => {
    gale = "gale, Stad to Ona, next Thu 01-06."
    set_wind(17, "11 +163 +168")
    expect warnings()[0] == "  UNISSUED: {gale}"
    expect set("wind sw 8") == ["  OVERWRITTEN: {gale}"]

    set_wind(17, "11 +163 +168")
    issue(:full("+168"), 1)
    expect warnings()[0] == "  WARNING: {gale}"
    expect set("wind sw 8") == [one_is_due]
    issue(:amendment, 2)
    expect latest_block() == ["No warnings.", "CANCELLED: {gale}"]
  })
}

// ## Warnings that share a name

// The fifth warning is a second gale.
fn two_gales_config() -> Text {
  fog = `{ "visibility": 200 } }`
  sample_config.replace(fog, fog + `, { "name": "gale", "at": { "waves": 5 } }`)
}

fn periods_at_stad(reply: Str) -> List<Text> {
  rest = reply.cut_text("\n  Stad to Ona\n").1 else panic("it has that area")
  rest.cut_text("\n\n").0.lines().map(line => "{line.trim()}")
}

test "a warning that has two thresholds is named once, in the place of the first" {
  with_breeze(hours: 168, config: two_gales_config(), () => {
    run("ann", ["SELECT 11 now +24"])
    expect set("wind sw 17 waves 5") == [uncovered("gale", "2027-01-07T06")]
    issue(:full("+24"), 1)
    expect periods_at_stad(send("ann", "BULLETIN"))
      == ["Thu 06-Fri 06: WARNING: gale. Wind southwest 17 m/s. Waves 5 m. Visibility good, 20 km."]

    run("ann", ["SELECT 11 +24 +30"])
    expect set("waves 7") == [uncovered("gale, high seas", "2027-01-08T06")]
    expect set("wind sw 15 waves 2")
      == [uncovered("gale", "2027-01-08T06"), "  OVERWRITTEN: high seas, Stad to Ona, Fri 06-12."]
  })
}

test "a warning that has two thresholds is lost only once neither is reached" {
  with_breeze(hours: 168, config: two_gales_config(), () => {
    run("ann", ["SELECT 11 now +24", "SET wind sw 17 waves 5"])
    issue(:full("+24"), 1)
    expect set("waves 4.9").is_empty()
    expect set("wind sw 14 waves 5").is_empty()
    expect send("ann", "PROOF").starts_with("ERR unneeded")

    expect set("waves 4.9") == [one_is_due]
    expect body_of(send("ann", "CHECK"))
      == "  11 Stad to Ona\n    2027-01-07T06 2027-01-08T06  loses gale warning"

    expect set("waves 7") == [one_is_due]
    expect periods_at_stad(send("ann", "PROOF")) == [
      "Thu 06-Fri 06: WARNING: gale. WARNING: high seas. Wind southwest 14 m/s. Waves 7 m. "
        + "Visibility good, 20 km.",
    ]
  })
}

test "swapping a warning's thresholds overwrites nothing, and doesn't change what's merged" {
  with_breeze(hours: 168, config: two_gales_config(), () => {
    run("ann", ["SELECT 11 now +24", "SET wind sw 15 waves 4.9", "SELECT 11 +6 +24"])
    expect set("wind sw 14 waves 5") == [uncovered("gale", "2027-01-07T12")]
    expect periods_at_stad(send("ann", "PROOF +24"))[1]
      == "Thu 12-Fri 06: WARNING: gale. Wind decreasing 14 m/s. Waves building 5 m."
    expect set("waves 2") == ["  OVERWRITTEN: gale, Stad to Ona, Thu 12-Fri 06."]
  })
}
