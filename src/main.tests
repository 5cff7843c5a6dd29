// These tests run the real main on a simulated network, disk and clock.
import tasks
import server/scenarios { move_clock, set_disk_fault, wait, write_bytes }
import ./scenes/harness {
  block_of, body_of, early, enter_forecast, issue, latest_block, one_is_due, outdated, restart_with,
  run, sample_config, sample_with_gale_at, send, set, set_clock, set_wind, sign_in, small_config,
  uncovered, unindented, warnings, with_breeze, with_server,
}

with scenarios

test "without a valid token, the connection is closed and nothing is run" {
  with_server(() => {
    first_line = each("LOGIN token-of-eve-0123456789", "LOGIN", "SHOW")
    reply = write_bytes("eve", "{first_line}\nSELECT all now +1\nSET waves 9\n", 1s)
    expect reply.bytes().ends_with("your token\nERR login: expected LOGIN and a valid token\n")
    expect reply.is_closed()
  })
}

test "a console stays open through a quiet hour, until QUIT" {
  with_server(() => {
    wait(1h, jumps: 10)
    reply = write_bytes("ann", "\r\nquit\r\n", 1s)
    expect reply.bytes() == "OK goodbye\n" and reply.is_closed()
  })
}

test "silence closes a connection after a minute, or after 12 hours once it has signed in" {
  with_server(() => {
    expect not write_bytes("eve", "", 1s).is_closed()
    wait(50s)
    expect not write_bytes("eve", "", 1s).is_closed()
    wait(15s)
    expect send("eve", "").ends_with("ERR idle: nothing was sent for too long")

    wait(11h + 55m, jumps: 10)
    run("ann", ["COAST"])
    wait(10m, jumps: 2)
    expect write_bytes("bo", "", 1s).is_closed()
  })
}

test "a line of over 1,024 bytes closes the connection" {
  with_server(() => {
    run("ann", ["COAST".pad_end(1024)])
    reply = write_bytes("ann", "{"COAST".pad_end(1025)}\n", 1s)
    expect reply.bytes() == "ERR long: a line is at most 1024 bytes\n" and reply.is_closed()
  })
}

test "the console lists its commands and its stretches" {
  with_server(() => {
    expect send("ann", "HELP").contains("  SELECT all|N|N-M FROM UNTIL ")
    expect send("ann", "HELP").contains("\n  WARNINGS ")
    expect send("ann", "COAST") == """
        1 Lindesnes to Obrestad
        2 Obrestad to Fedje
        3 Fedje to Stad
        4 Stad to Rørvik
      OK 4 stretches
      """
  })
}

test "an amendment has only the stretches that need it, from the current hour on" {
  with_server(() => {
    enter_forecast()
    issue(:full("+24"), 1)
    run("bo", ["SELECT all now +2", "SET waves 9"])
    move_clock(2h)
    expect send("bo", "PROOF") == "ERR unneeded: no stretch needs an amendment"

    run("bo", ["SELECT 1-2 +4 +10", "SET wind sw 14", "SELECT 4 now +1", "SET vis 500"])
    expect body_of(send("bo", "PROOF")) == """
        COASTAL FORECAST 2, AMENDING 1
        Valid Thu 2027-01-07 08:00 until Fri 2027-01-08 06:00 UTC.

        WARNING: gale, Fedje to Rørvik, Thu 18-Fri 06.

        Lindesnes to Obrestad
          Thu 08-12: Wind southwest 8 m/s. Waves 2 m. Visibility good, 20 km.
          Thu 12-18: Wind increasing 14 m/s.
          Thu 18-Fri 06: Wind decreasing 8 m/s.

        Stad to Rørvik
          Thu 08-09: Wind southwest 8 m/s. Waves 2 m. Visibility very poor, 500 m.
          Thu 09-18: Visibility improving good, 20 km.
          Thu 18-Fri 06: WARNING: gale. Wind veering northwest, increasing 17 m/s. Waves building 4.5 m.

        Other stretches are as last issued.
      """
    expect send("bo", "APPROVE") == "OK issued bulletin 2"
    expect send("bo", "PROOF").starts_with("ERR unneeded")
  })
}

test "small edits add up, even across an amendment of another stretch" {
  with_server(() => {
    enter_forecast()
    issue(:full("+24"), 1)
    run("bo", ["SELECT 1 now +1", "SET waves 3", "SELECT 4 now +1", "SET waves 6"])
    run("bo", ["PROOF", "APPROVE", "SELECT 1 now +1", "SET waves 3.5"])
    proof = send("bo", "PROOF")
    expect proof.contains("3, AMENDING 1") and proof.contains("Lindesnes to Obrestad")
    expect not proof.contains("Stad")
  })
}

test "there's nothing to amend before the first bulletin, or once it has run out" {
  with_server(() => {
    expect send("bo", "PROOF").starts_with("ERR unissued")
    enter_forecast()
    issue(:full("+24"), 1)
    move_clock(24h)
    expect send("bo", "PROOF").starts_with("ERR unissued")
  })
}

test "whatever fails, an amendment is either issued or still due, and a confirmed one is kept" {
  with_server(() => {
    enter_forecast()
    issue(:full("+24"), 1)
    run("bo", ["SELECT 1 now +1", "SET wind sw 30", "PROOF"])
    reply = simulate(() => send("bo", "APPROVE"))

    wait(10s)  // An approval may still be being saved after its connection was cut.
    sign_in("later", "bo")
    is_issued = send("later", "BULLETIN").contains("2, AMENDING 1")
    expect send("later", "PROOF")
      .starts_with(if is_issued { "ERR unneeded" } else { "  COASTAL FORECAST 2" })
    expect is_issued or not reply.starts_with("OK")
  })
}

test "an edit says when an amendment is due, and CHECK says why" {
  with_server(() => {
    enter_forecast()
    issue(:full("+24"), 1)
    run("bo", ["SELECT 2-3 +10 +14"])
    expect send("bo", "SET waves 3.4").starts_with("OK set")
    expect send("bo", "CHECK") == "OK 0 stretches need an amendment to bulletin 1"

    expect body_of(send("bo", "SET wind 10 14 vis 900"))
      == "  2 stretches need an amendment to bulletin 1: CHECK says why"
    expect send("ann", "CHECK") == """
        2 Obrestad to Fedje
          2027-01-07T16 2027-01-07T20  wind shifts 145 degrees, visibility 20000 -> 900 m
        3 Fedje to Stad
          2027-01-07T16 2027-01-07T18  wind shifts 145 degrees, wind 8 -> 14 m/s, visibility 20000 -> 900 m
          2027-01-07T18 2027-01-07T20  loses gale warning, wind shifts 55 degrees, visibility 20000 -> 900 m
      OK 2 stretches need an amendment to bulletin 1
      """
  })
}

test "after a power failure, edits are still measured from what was issued" {
  with_server(() => {
    enter_forecast()
    issue(:full("+24"), 1)
    run("bo", ["SELECT 1 now +1", "SET waves 3", "SELECT 2 +20 +21", "SET wind sw 14"])
    restart_with(small_config)
    run("ann", ["SELECT 1 now +1", "SET waves 3.5", "SELECT 2 +20 +21", "SET wind sw 15"])
    expect send("ann", "CHECK") == """
        1 Lindesnes to Obrestad
          2027-01-07T06 2027-01-07T07  waves 2.0 -> 3.5 m
        2 Obrestad to Fedje
          2027-01-08T02 2027-01-08T03  gains gale warning, wind 10 -> 15 m/s
      OK 2 stretches need an amendment to bulletin 1
      """
  })
}

test "once a warning's threshold is changed, each edit asks for a full bulletin" {
  with_server(() => {
    enter_forecast()
    issue(:full("+24"), 1)
    restart_with(small_config.replace(`"wind": 15`, `"wind": 10`))
    run("ann", ["SELECT 1 now +1"])
    expect send("ann", "SET waves 2").starts_with("  outdated: ")
    expect send("ann", each("CHECK", "PROOF")).starts_with("ERR outdated: ")
    expect send("ann", "PROOF +24").contains("Obrestad to Fedje\n    Thu 06-Fri 06: WARNING: gale.")
    run("ann", ["APPROVE", "CHECK"])
  })
}

test "hours past a bulletin's end need no amendment" {
  with_server(() => {
    enter_forecast()
    run("bo", ["PROOF +6", "APPROVE", "SELECT 1 +6 +24", "SET wind sw 30"])
    expect send("bo", "CHECK") == "OK 0 stretches need an amendment to bulletin 1"
    run("bo", ["SELECT 1 +5 +6"])
    expect send("bo", "SET wind sw 30").starts_with("  1 stretch needs an amendment to bulletin 1")
  })
}

test "an edit that races an approval either stops it, or is due for an amendment" {
  with_server(() => {
    enter_forecast()
    run("ann", ["SELECT 1 now +1"])
    proof = send("bo", "PROOF +24")
    commands = [("ann", "SET wind sw 30"), ("bo", "APPROVE")]
    replies = simulate(only: [], () => tasks.map(commands, ((name, line)) => send(name, line)))
    expect replies[0].contains("OK set")
    if replies[1].starts_with("ERR stale") {
      expect send("bo", "BULLETIN").starts_with("ERR missing")
    } else {
      expect replies[1] == "OK issued bulletin 1" and body_of(replies[0]) == one_is_due
      expect body_of(send("bo", "BULLETIN")) == body_of(proof)
    }
  })
}

test "an edit that's being saved as the hour turns still says that an amendment is due" {
  with_server(() => {
    enter_forecast()
    issue(:full("+24"), 1)
    names = List.filled_by(8, at => "console {at}")
    for name in names {
      sign_in(name, "ann")
      run(name, ["SELECT 1 now +6"])
    }

    // The later edits are made in the new hour, and are saved along with earlier ones.
    set_disk_fault(:slow(2s))
    set_clock("2027-01-07T06:59:59Z")
    replies = tasks.map_index(names.size, at => {
      _ = tasks.sleep(200ms * at)
      send(names[at], "SET wind sw 30")
    })

    for reply in replies { expect body_of(reply) == one_is_due }
  })
}

test "an edit says that an amendment is due once the clock has been put back across the hour" {
  with_server(() => {
    enter_forecast()
    issue(:full("+24"), 1)
    set_clock("2027-01-07T07:00:05Z")
    run("bo", ["SELECT 1 now +6", "SET waves 2"])
    move_clock(-20s)
    expect body_of(send("bo", "SET wind sw 30")) == one_is_due
  })
}

test "an edit made while the clock is fast loses none of the forecast" {
  with_server(() => {
    enter_forecast()
    issue(:full("+24"), 1)
    proof = send("bo", "PROOF +24")
    move_clock(12h)
    run("bo", ["SELECT all now +1", "SET vis 20000"])
    move_clock(-12h)
    expect send("bo", "PROOF +24") == proof
    expect send("bo", "CHECK") == "OK 0 stretches need an amendment to bulletin 1"
  })
}

test "after an approval while the clock was fast, a storm in the current hour isn't passed over" {
  with_server(() => {
    enter_forecast()
    issue(:full("+24"), 1)
    move_clock(3h)
    run("bo", ["SELECT 2 now +1", "SET wind sw 30", each("PROOF", "PROOF +21"), "APPROVE"])
    move_clock(-3h)

    run("bo", ["SELECT 1 now +3"])
    expect body_of(send("bo", "SET wind sw 30")) == "  {early}"
    for line in ["CHECK", "PROOF"] { expect send("bo", line) == "ERR {early}" }
    expect send("bo", "PROOF +24").contains("Obrestad\n    Thu 06-09: WARNING: gale.")
    run("bo", ["APPROVE", "CHECK"])
  })
}

// ## Warnings that no bulletin covers

test "a SET past the bulletin's end names the warnings that its own values reach" {
  with_breeze(() => {
    issue(:full("+12"), 1)
    run("ann", ["SELECT 11-12 +12 +18"])
    expect set("wind nw 26") == [uncovered("gale, storm", "2027-01-07T18")]
    expect set("waves 3").is_empty()
    expect send("ann", "CHECK") == "OK 0 stretches need an amendment to bulletin 1"
    expect set("wind nw 14 vis 201") == [
      "  OVERWRITTEN: gale, Stad to Frøya, Thu 18-24.",
      "  OVERWRITTEN: storm, Stad to Frøya, Thu 18-24.",
    ]
    expect set("vis 200") == [uncovered("dense fog", "2027-01-07T18")]
  })
}

test "an uncovered line follows the reminder of an amendment, and begins where the bulletin ends" {
  with_breeze(() => {
    issue(:full("+12"), 1)
    run("ann", ["SELECT 5 +3 +12"])
    expect set("waves 7 wind nw 15") == [one_is_due]
    run("ann", ["SELECT 5 +3 +13"])
    expect set("waves 7 wind nw 15") == [one_is_due, uncovered("gale, high seas", "2027-01-07T18")]
  })
}

test "with nothing issued, a warning is uncovered even in hours that have no other values" {
  with_breeze(() => {
    run("ann", ["SELECT 3 +30 +36"])
    expect set("wind sw 15") == [uncovered("gale", "2027-01-08T12")]
  })
}

test "once the bulletin has ended, a warning is uncovered, and the next may be of any length" {
  with_breeze(() => {
    issue(:full("+12"), 1)
    move_clock(12h)
    run("ann", ["SELECT 3 now +2"])
    expect set("wind sw 15") == [uncovered("gale", "2027-01-07T18")]
    issue(:full("+1"), 2)
  })
}

test "hours that have passed since they were selected aren't called uncovered" {
  with_breeze(() => {
    run("ann", ["SELECT 3 now +6"])
    move_clock(2h)
    expect set("wind sw 15") == [uncovered("gale", "2027-01-07T08")]
  })
}

test "a storm that races a longer bulletin stops it as uncovered, or is due for an amendment" {
  with_breeze(() => {
    issue(:full("+12"), 1)
    run("ann", ["SELECT 5 +12 +18"])
    run("bo", ["PROOF +24"])
    commands = [("ann", "SET wind nw 26"), ("bo", "APPROVE")]
    replies = simulate(only: [], () => tasks.map(commands, ((name, line)) => send(name, line)))
    if replies[1].starts_with("ERR stale") {
      expect body_of(replies[0]) == uncovered("gale, storm", "2027-01-07T18")
    } else {
      expect replies[1] == "OK issued bulletin 2"
      expect body_of(replies[0]) == "  1 stretch needs an amendment to bulletin 2: CHECK says why"
    }
  })
}

test "a gap in the bulletin's hours doesn't hide a storm, inside them or past them" {
  with_breeze(() => {
    issue(:full("+12"), 1)
    move_clock(200h)  // An edit on a clock that's this fast drops its stretch's values.
    run("ann", ["SELECT 1 now +1", "SET waves 2"])
    move_clock(-200h)

    gap = "  gap: stretch 1 Swedish border to Jomfruland has no wind or waves or visibility at "
      + "2027-01-07T06"
    run("ann", ["SELECT 5 +3 +13"])
    expect set("wind nw 26") == [gap, uncovered("gale, storm", "2027-01-07T18")]
    run("ann", ["SELECT 5 +3 +12"])
    expect set("waves 3") == [gap]
    expect set("wind nw 26")
      == [gap, "  unchecked: gale, storm may need an amendment, so fill the gap and CHECK"]
  })
}

// ## The block of warnings

const replaces_all = "This bulletin replaces all earlier warnings."

test "a bulletin with no warnings says so" {
  with_breeze(() => {
    issue(:full("+24"), 1)
    expect send("ann", "BULLETIN")
      .contains(" UTC.\n\n  No warnings.\n\n  Swedish border to Russian border\n")
    expect warnings() == ["OK warnings at bulletin 1"]
  })
}

test "each run of stretches gets a WARNING line, which is NEW if any of it wasn't in force" {
  with_breeze(() => {
    set_wind(17, "11-12 +6 +12")
    set_wind(26, "13 +8 +14")
    set_wind(15, "15 now +2")
    run("ann", ["SELECT 1 +3 +5", "SET vis 200"])
    issue(:full("+24"), 1)
    expect latest_block() == [
      "NEW WARNING: gale, Stad to Halten, Thu 12-20, in part.",
      "NEW WARNING: gale, Rørvik to Sandnessjøen, Thu 06-08.",
      "NEW WARNING: storm, Frøya to Halten, Thu 14-20.",
      "NEW WARNING: dense fog, Swedish border to Jomfruland, Thu 09-11.",
    ]

    set_wind(15, "15 +4 +5")
    issue(:full("+24"), 2)
    expect latest_block() == [
      "WARNING: gale, Stad to Halten, Thu 12-20, in part.",
      "NEW WARNING: gale, Rørvik to Sandnessjøen, Thu 06-11, in part.",
      "WARNING: storm, Frøya to Halten, Thu 14-20.",
      "WARNING: dense fog, Swedish border to Jomfruland, Thu 09-11.",
    ]
  })
}

test "an amendment cancels just what's lost, once, and its block speaks for the whole coast" {
  with_breeze(() => {
    set_wind(26, "11-13 +6 +18")
    issue(:full("+24"), 1)
    set_wind(17, "11-12 +6 +9")
    set_wind(17, "11-12 +15 +18")
    set_wind(8, "13 +6 +18")
    issue(:amendment, 2)
    block = latest_block()
    expect block == [
      "WARNING: gale, Stad to Frøya, Thu 12-24.",
      "WARNING: storm, Stad to Frøya, Thu 15-21.",
      "CANCELLED: gale, Frøya to Halten, Thu 12-24.",
      "CANCELLED: storm, Stad to Frøya, Thu 12-15, Thu 21-24.",
      "CANCELLED: storm, Frøya to Halten, Thu 12-24.",
    ]

    run("ann", ["SELECT 1 now +3", "SET waves 4"])
    issue(:amendment, 3)
    expect latest_block() == block[..2]
    parts = send("ann", "BULLETIN").split_text("\n\n").map(part => "{part.lines()[0]}")
    expect parts[2..] == ["  Swedish border to Jomfruland", "  Other stretches are as last issued."]
  })
}

test "a full bulletin cancels a warning that was issued before a restart" {
  with_breeze(() => {
    set_wind(17, "11-12 +6 +12")
    issue(:full("+12"), 1)
    restart_with(sample_config)
    set_wind(8, "11-12 +6 +12")
    expect warnings() == ["  WARNING: gale, Stad to Frøya, Thu 12-18.", "OK warnings at bulletin 1"]
    issue(:full("+24"), 2)
    expect latest_block() == ["No warnings.", "CANCELLED: gale, Stad to Frøya, Thu 12-18."]
  })
}

test "hours that are over have no warnings, and need no cancellation" {
  with_breeze(() => {
    set_wind(17, "11 now +6")
    set_wind(17, "13 now +2")
    issue(:full("+12"), 1)
    move_clock(3h)
    expect warnings() == ["  WARNING: gale, Stad to Ona, Thu 09-12.", "OK warnings at bulletin 1"]
    set_wind(8, "11 now +3")
    issue(:amendment, 2)
    expect latest_block() == ["No warnings.", "CANCELLED: gale, Stad to Ona, Thu 09-12."]
    expect warnings() == ["OK warnings at bulletin 2"]
    move_clock(9h)
    expect warnings() == ["OK no bulletin is in force"]
  })
}

test "once a threshold has changed, a bulletin replaces all earlier warnings" {
  with_breeze(() => {
    set_wind(17, "11 +6 +12")
    set_wind(15, "13 +6 +12")
    issue(:full("+24"), 1)
    restart_with(sample_with_gale_at(16))
    expect warnings() == ["ERR {outdated}"]
    issue(:full("+24"), 2)
    expect latest_block() == ["NEW WARNING: gale, Stad to Ona, Thu 12-18.", replaces_all]
  })
}

test "once the clock has been put back, even a bulletin with no warnings replaces all earlier ones" {
  with_breeze(() => {
    move_clock(3h)
    set_wind(17, "11 +6 +12")
    issue(:full("+12"), 1)
    move_clock(-3h)
    expect warnings() == ["ERR {early}"]
    issue(:full("+2"), 2)
    expect latest_block() == ["No warnings.", replaces_all]
  })
}

test "a bulletin that has ended leaves nothing to replace, even if a threshold has changed" {
  with_breeze(() => {
    set_wind(17, "11 now +12")
    issue(:full("+6"), 1)
    move_clock(6h)
    restart_with(sample_with_gale_at(16))
    issue(:full("+6"), 2)
    expect latest_block() == ["NEW WARNING: gale, Stad to Ona, Thu 12-18."]
  })
}

test "a warning that has two thresholds isn't cancelled while either is reached" {
  with_breeze(() => {
    restart_with(sample_config.replace("high seas", "gale"))
    set_wind(17, "11 +6 +12")
    issue(:full("+24"), 1)
    run("ann", ["SET wind nw 8", "SELECT 11 +6 +9", "SET waves 7"])
    issue(:amendment, 2)
    expect latest_block()
      == ["WARNING: gale, Stad to Ona, Thu 12-15.", "CANCELLED: gale, Stad to Ona, Thu 15-18."]
  })
}

// ## Summing up the cancellations

test "a front that fizzles out is called off in a line for each warning" {
  with_breeze(() => {
    run("ann", ["SELECT all +24 +48", "SET wind sw 8 waves 2 vis 20000"])
    for step in 0..9 {
      stretches = "{4 + 2 * step}-{5 + 2 * step}"
      set_wind(17, "{stretches} +{22 + step} +{33 + step}")
      run("ann", ["SELECT {stretches} +{27 + step} +{33 + step}", "SET wind nw 26 waves 8"])
    }

    expect warnings().count(line => line.contains("UNISSUED")) == 27
    issue(:full("+48"), 1)
    run("ann", ["SELECT all now +48", "SET wind sw 8 waves 2"])
    issue(each(:amendment, :full("+48")), 2)
    expect latest_block() == [
      "No warnings.",
      "CANCELLED: gale, Lindesnes to Torsvåg, Fri 04-23.",
      "CANCELLED: storm, Lindesnes to Torsvåg, Fri 09-23.",
      "CANCELLED: high seas, Lindesnes to Torsvåg, Fri 09-23.",
    ]
  })
}

test "neighbors that lose a warning in different hours share a line, which isn't repeated" {
  with_breeze(() => {
    set_wind(17, "11 +6 +12")
    set_wind(17, "12 +7 +13")
    set_wind(17, "13 +8 +14")
    issue(:full("+24"), 1)
    set_wind(8, "11-13 now +24")
    issue(:amendment, 2)
    expect latest_block() == ["No warnings.", "CANCELLED: gale, Stad to Halten, Thu 12-20."]
    issue(:full("+24"), 3)
    expect latest_block() == ["No warnings."]
  })
}

test "a cancellation's label runs from the first hour that's lost through the last" {
  with_breeze(() => {
    set_wind(17, "11 +2 +4")
    set_wind(17, "11 +10 +12")
    issue(:full("+12"), 1)
    set_wind(8, "11 now +12")
    issue(:full("+24"), 2)
    expect latest_block() == ["No warnings.", "CANCELLED: gale, Stad to Ona, Thu 08-18."]
  })
}

test "cancellations go by warning and then along the coast, with a line for each run" {
  with_breeze(() => {
    set_wind(17, "11 +8 +14")
    set_wind(17, "12 +6 +12")
    set_wind(17, "14 +3 +5")
    run("ann", ["SELECT 1 +3 +5", "SET vis 200", "SELECT 2 +4 +6", "SET vis 200"])
    issue(:full("+24"), 1)
    run("ann", ["SELECT all now +24", "SET wind sw 8 vis 20000"])
    issue(:amendment, 2)
    expect latest_block() == [
      "No warnings.",
      "CANCELLED: gale, Stad to Frøya, Thu 12-20.",
      "CANCELLED: gale, Halten to Rørvik, Thu 09-11.",
      "CANCELLED: dense fog, Swedish border to Lyngør, Thu 09-12.",
    ]
  })
}

test "a storm's cancellation is summed up over a gale that stays" {
  with_breeze(() => {
    set_wind(26, "11 +6 +12")
    set_wind(26, "12 +8 +14")
    issue(:full("+24"), 1)
    set_wind(17, "11 +6 +12")
    set_wind(17, "12 +8 +14")
    issue(:amendment, 2)
    expect latest_block() == [
      "WARNING: gale, Stad to Frøya, Thu 12-20, in part.",
      "CANCELLED: storm, Stad to Frøya, Thu 12-20.",
    ]
  })
}

test "a cancellation is summed up while the same warning stays elsewhere" {
  with_breeze(() => {
    set_wind(17, "11 +6 +12")
    set_wind(17, "12 +8 +14")
    set_wind(17, "20 +6 +12")
    issue(:full("+24"), 1)
    set_wind(8, "11-12 now +24")
    issue(:amendment, 2)
    expect latest_block() == [
      "WARNING: gale, Andenes to Hekkingen, Thu 12-18.",
      "CANCELLED: gale, Stad to Frøya, Thu 12-20.",
    ]
  })
}

test "hours that are over add neither stretches nor hours to a cancellation" {
  with_breeze(() => {
    set_wind(17, "11 now +6")
    set_wind(17, "12 +4 +8")
    set_wind(17, "13 now +2")
    issue(:full("+12"), 1)
    move_clock(3h)
    set_wind(8, "11-13 now +9")
    issue(:amendment, 2)
    expect latest_block() == ["No warnings.", "CANCELLED: gale, Stad to Frøya, Thu 09-14."]
  })
}

test "a run's cancellation isn't summed up over a gale that stays in force, but other runs' are" {
  with_breeze(() => {
    set_wind(17, "11-12 +6 +12")
    set_wind(17, "14 +2 +4")
    set_wind(17, "15 +3 +5")
    issue(:full("+24"), 1)
    set_wind(8, "11 +6 +12")
    set_wind(8, "12 +6 +9")
    set_wind(8, "14-15 now +24")
    issue(each(:amendment, :full("+24")), 2)
    expect latest_block() == [
      "WARNING: gale, Ona to Frøya, Thu 15-18.",
      "CANCELLED: gale, Stad to Ona, Thu 12-18.",
      "CANCELLED: gale, Ona to Frøya, Thu 12-15.",
      "CANCELLED: gale, Halten to Sandnessjøen, Thu 08-11.",
    ]
  })
}

test "a cancellation isn't summed up over a gale that the same bulletin brings in" {
  with_breeze(() => {
    set_wind(17, "11 +2 +4")
    set_wind(17, "11 +10 +12")
    issue(:full("+24"), 1)
    set_wind(8, "11 now +24")
    set_wind(17, "11 +6 +7")
    issue(each(:amendment, :full("+24")), 2)
    expect latest_block() == [
      "NEW WARNING: gale, Stad to Ona, Thu 12-13.",
      "CANCELLED: gale, Stad to Ona, Thu 08-10, Thu 16-18.",
    ]
  })
}

test "a cancellation is summed up though a gale stays just outside its stretches and hours" {
  with_breeze(() => {
    set_wind(17, "10-13 +5 +6")
    set_wind(17, "10-13 +14 +15")
    for stretch in [10, 13] { set_wind(17, "{stretch} +6 +14") }
    set_wind(17, "11 +6 +12")
    set_wind(17, "12 +8 +14")
    issue(:full("+24"), 1)
    set_wind(8, "11-12 +6 +14")
    issue(:amendment, 2)
    expect latest_block() == [
      "WARNING: gale, Bulandet to Halten, Thu 11-21, in part.",
      "CANCELLED: gale, Stad to Frøya, Thu 12-20.",
    ]
  })
}

// ## WARNINGS

test "UNISSUED lines aren't summed up" {
  with_breeze(() => {
    issue(:full("+24"), 1)
    set_wind(17, "11 +2 +4")
    set_wind(17, "11 +6 +12")
    set_wind(17, "12 +7 +13")
    expect warnings() == [
      "  UNISSUED: gale, Stad to Ona, Thu 08-10, Thu 12-18.",
      "  UNISSUED: gale, Ona to Frøya, Thu 13-19.",
      "OK warnings at bulletin 1",
    ]
  })
}

test "WARNINGS shows a colleague what's in force and what's unissued, and keeps proof mode" {
  with_breeze(() => {
    set_wind(17, "11 +6 +12")
    issue(:full("+12"), 1)
    set_wind(17, "11-12 +6 +15")
    run("ann", ["SELECT 3 +30 +36", "SET waves 7"])
    expect block_of(send("bo", "PROOF")) == ["NEW WARNING: gale, Stad to Frøya, Thu 12-18."]
    expect warnings("bo") == [
      "  WARNING: gale, Stad to Ona, Thu 12-18.",
      "  UNISSUED: gale, Stad to Ona, Thu 18-21.",
      "  UNISSUED: gale, Ona to Frøya, Thu 12-21.",
      "  UNISSUED: high seas, Lyngør to Lindesnes, Fri 12-18.",
      "OK warnings at bulletin 1",
    ]

    expect send("bo", "APPROVE") == "OK issued bulletin 2"
    expect warnings("bo") == [
      "  WARNING: gale, Stad to Frøya, Thu 12-18.",
      "  UNISSUED: gale, Stad to Frøya, Thu 18-21.",
      "  UNISSUED: high seas, Lyngør to Lindesnes, Fri 12-18.",
      "OK warnings at bulletin 2",
    ]
  })
}

test "with nothing issued, every warning is unissued, and WARNINGS keeps the selection" {
  with_breeze(() => {
    set_wind(25, "11 +6 +12")
    expect send("ann", "WARNINGS now") == "ERR usage: WARNINGS"
    expect warnings() == [
      "  UNISSUED: gale, Stad to Ona, Thu 12-18.",
      "  UNISSUED: storm, Stad to Ona, Thu 12-18.",
      "OK no bulletin is in force",
    ]
    expect send("ann", "SET waves 3") == "OK set Stad to Ona, 2027-01-07T12 until 2027-01-07T18"
  })
}

test "WARNINGS looks just a week ahead, and a gap doesn't stop it" {
  with_breeze(() => {
    set_wind(17, "11 +6 +12")
    issue(:full("+12"), 1)
    move_clock(2h)
    set_wind(17, "3 +165 +168")
    move_clock(198h)  // An edit on a clock that's this fast drops its stretch's values.
    set_wind(17, "11 now +1")
    move_clock(-200h)

    expect send("ann", "CHECK").starts_with("ERR gap")
    expect warnings() == [
      "  WARNING: gale, Stad to Ona, Thu 12-18.",
      "  UNISSUED: gale, Lyngør to Lindesnes, next Thu 05-06.",
      "OK warnings at bulletin 1",
    ]
  })
}

test "while a gale is being approved, WARNINGS has it either as unissued or as in force" {
  with_breeze(() => {
    issue(:full("+12"), 1)
    set_wind(17, "11 +6 +12")
    run("ann", ["PROOF"])
    commands = [("ann", "APPROVE"), ("bo", "WARNINGS")]
    replies = simulate(only: [], () => tasks.map(commands, ((name, line)) => send(name, line)))
    expect [
      "  UNISSUED: gale, Stad to Ona, Thu 12-18.\nOK warnings at bulletin 1",
      "  WARNING: gale, Stad to Ona, Thu 12-18.\nOK warnings at bulletin 2",
    ].has(replies[1])
  })
}

// ## Unissued warnings that a SET overwrites

test "a forecaster who fills in a breeze is told of the storm that it overwrites" {
  with_breeze(hours: 168, () => {
    issue(:full("+24"), 1)
    run("bo", ["SELECT 11 +30 +36", "SET wind nw 26"])
    run("ann", ["SELECT all now +48"])
    expect set("wind sw 9 waves 2 vis 20000") == [
      "  OVERWRITTEN: gale, Stad to Ona, Fri 12-18.",
      "  OVERWRITTEN: storm, Stad to Ona, Fri 12-18.",
    ]

    expect set("wind sw 9 waves 2 vis 20000").is_empty()
    expect warnings() == ["OK warnings at bulletin 1"]
  })
}

test "OVERWRITTEN lines come last, and leave out what's in force or still reached" {
  with_breeze(hours: 168, () => {
    set_wind(17, "11 +6 +12")
    issue(:full("+12"), 1)
    set_wind(26, "11-12 +6 +15")
    expect set("waves 3") == ["  2 stretches need an amendment to bulletin 1: CHECK says why"]
    expect set("wind nw 17") == [
      one_is_due,
      uncovered("gale", "2027-01-07T18"),
      "  OVERWRITTEN: storm, Stad to Frøya, Thu 12-21.",
    ]

    expect set("wind sw 8") == [
      one_is_due,
      "  OVERWRITTEN: gale, Stad to Ona, Thu 18-21.",
      "  OVERWRITTEN: gale, Ona to Frøya, Thu 12-21.",
    ]
  })
}

test "after an outdated line, OVERWRITTEN lines count no warning as in force" {
  with_breeze(hours: 168, () => {
    set_wind(17, "11 +6 +12")
    issue(:full("+24"), 1)
    restart_with(sample_with_gale_at(16))
    run("ann", ["SELECT 11 now +24"])
    expect set("wind sw 8") == ["  {outdated}", "  OVERWRITTEN: gale, Stad to Ona, Thu 12-18."]
  })
}

test "after an early line, OVERWRITTEN lines count no warning as in force" {
  with_breeze(hours: 168, () => {
    set_wind(17, "11 +6 +12")
    move_clock(3h)
    issue(:full("+12"), 1)
    move_clock(-3h)
    expect set("wind sw 8") == ["  {early}", "  OVERWRITTEN: gale, Stad to Ona, Thu 12-18."]
  })
}

test "missing values don't stop OVERWRITTEN lines, in the bulletin's hours or in their own" {
  with_breeze(() => {
    issue(:full("+12"), 1)
    move_clock(200h)  // An edit on a clock that's this fast drops its stretch's values.
    set_wind(8, "1 now +1")
    move_clock(-200h)

    set_wind(17, "11 +30 +36")
    lines = set("wind calm")
    expect lines[0].starts_with("  gap: stretch 1 ")
    expect lines[1..] == ["  OVERWRITTEN: gale, Stad to Ona, Fri 12-18."]
  })
}

test "of two forecasters who overwrite a gale at once, just one is told" {
  with_breeze(() => {
    set_wind(17, "11 +6 +12")
    run("bo", ["SELECT all now +24"])
    replies =
      simulate(only: [], () => tasks.map(["ann", "bo"], name => send(name, "SET wind calm")))
    expect replies
        .flat_map(reply => unindented(reply))
        .filter(line => not line.starts_with("OK set"))
      == ["OVERWRITTEN: gale, Stad to Ona, Thu 12-18."]
  })
}

test "a gale that's lowered as it's being approved is either issued or overwritten" {
  with_breeze(() => {
    set_wind(17, "11 +6 +12")
    run("bo", ["PROOF +24"])
    commands = [("ann", "SET wind sw 8"), ("bo", "APPROVE")]
    replies = simulate(only: [], () => tasks.map(commands, ((name, line)) => send(name, line)))
    if replies[1].starts_with("ERR stale") {
      expect body_of(replies[0]) == "  OVERWRITTEN: gale, Stad to Ona, Thu 12-18."
    } else {
      expect replies[1] == "OK issued bulletin 1" and body_of(replies[0]) == one_is_due
    }
  })
}

// ## The day that's a week ahead

test "next week's hours don't read as today's, and lose their `next` once the day has turned" {
  with_breeze(hours: 168, () => {
    set_wind(17, "11 +163 +168")
    set_wind(17, "13 +156 +162")
    set_wind(17, "15 +156 +163")
    issue(:full("+168"), 1)
    expect latest_block() == [
      "NEW WARNING: gale, Stad to Ona, next Thu 01-06.",
      "NEW WARNING: gale, Frøya to Halten, Wed 18-24.",
      "NEW WARNING: gale, Rørvik to Sandnessjøen, Wed 18-next Thu 01.",
    ]

    bulletin = send("ann", "BULLETIN")
    areas =
      bulletin.split_text("\n\n").map(area => area.lines().map(line => "{line.cut(':').0.trim()}"))
    expect areas[2] == ["Swedish border to Stad", "Thu 06-next Thu 06"]
    expect areas[3] == ["Stad to Ona", "Thu 06-next Thu 01", "next Thu 01-06"]

    move_clock(18h)
    expect warnings() == [
      "  WARNING: gale, Stad to Ona, Thu 01-06.",
      "  WARNING: gale, Frøya to Halten, Wed 18-24.",
      "  WARNING: gale, Rørvik to Sandnessjøen, Wed 18-Thu 01.",
      "OK warnings at bulletin 1",
    ]

    expect send("ann", "BULLETIN") == bulletin
  })
}

test "UNISSUED, OVERWRITTEN and CANCELLED lines say `next` too" {
  with_breeze(hours: 168, () => {
    gale = "gale, Stad to Ona, next Thu 01-06."
    set_wind(17, "11 +163 +168")
    expect warnings()[0] == "  UNISSUED: {gale}"
    expect set("wind sw 8") == ["  OVERWRITTEN: {gale}"]

    set_wind(17, "11 +163 +168")
    issue(:full("+168"), 1)
    expect warnings()[0] == "  WARNING: {gale}"
    expect set("wind sw 8") == [one_is_due]
    issue(:amendment, 2)
    expect latest_block() == ["No warnings.", "CANCELLED: {gale}"]
  })
}

// ## Warnings that share a name

// The fifth warning is a second gale.
fn two_gales_config() -> Text {
  fog = `{ "visibility": 200 } }`
  sample_config.replace(fog, fog + `, { "name": "gale", "at": { "waves": 5 } }`)
}

fn periods_at_stad(reply: Str) -> List<Text> {
  rest = reply.cut_text("\n  Stad to Ona\n").1 else panic("it has that area")
  rest.cut_text("\n\n").0.lines().map(line => "{line.trim()}")
}

test "a warning that has two thresholds is named once, in the place of the first" {
  with_breeze(hours: 168, config: two_gales_config(), () => {
    run("ann", ["SELECT 11 now +24"])
    expect set("wind sw 17 waves 5") == [uncovered("gale", "2027-01-07T06")]
    issue(:full("+24"), 1)
    expect periods_at_stad(send("ann", "BULLETIN"))
      == ["Thu 06-Fri 06: WARNING: gale. Wind southwest 17 m/s. Waves 5 m. Visibility good, 20 km."]

    run("ann", ["SELECT 11 +24 +30"])
    expect set("waves 7") == [uncovered("gale, high seas", "2027-01-08T06")]
    expect set("wind sw 15 waves 2")
      == [uncovered("gale", "2027-01-08T06"), "  OVERWRITTEN: high seas, Stad to Ona, Fri 06-12."]
  })
}

test "a warning that has two thresholds is lost only once neither is reached" {
  with_breeze(hours: 168, config: two_gales_config(), () => {
    run("ann", ["SELECT 11 now +24", "SET wind sw 17 waves 5"])
    issue(:full("+24"), 1)
    expect set("waves 4.9").is_empty()
    expect set("wind sw 14 waves 5").is_empty()
    expect send("ann", "PROOF").starts_with("ERR unneeded")

    expect set("waves 4.9") == [one_is_due]
    expect body_of(send("ann", "CHECK"))
      == "  11 Stad to Ona\n    2027-01-07T06 2027-01-08T06  loses gale warning"

    expect set("waves 7") == [one_is_due]
    expect periods_at_stad(send("ann", "PROOF")) == [
      "Thu 06-Fri 06: WARNING: gale. WARNING: high seas. Wind southwest 14 m/s. Waves 7 m. "
        + "Visibility good, 20 km.",
    ]
  })
}

test "swapping a warning's thresholds overwrites nothing, and doesn't change what's merged" {
  with_breeze(hours: 168, config: two_gales_config(), () => {
    run("ann", ["SELECT 11 now +24", "SET wind sw 15 waves 4.9", "SELECT 11 +6 +24"])
    expect set("wind sw 14 waves 5") == [uncovered("gale", "2027-01-07T12")]
    expect periods_at_stad(send("ann", "PROOF +24"))[1]
      == "Thu 12-Fri 06: WARNING: gale. Wind decreasing 14 m/s. Waves building 5 m."
    expect set("waves 2") == ["  OVERWRITTEN: gale, Stad to Ona, Thu 12-Fri 06."]
  })
}
