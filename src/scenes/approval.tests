// Proofing and approving a full bulletin.
import tasks
import server/scenarios { move_clock }
import ./harness {
  body_of, early, enter_forecast, issue, outdated, restart_with, run, sample_config,
  sample_with_gale_at, send, set, small_config, too_short, with_breeze, with_server,
}

with scenarios

test "a proof joins matching neighbors, and describes what changes" {
  with_server(() => {
    enter_forecast()
    expect send("bo", "PROOF +24") == """
        COASTAL FORECAST 1
        Valid Thu 2027-01-07 06:00 until Fri 2027-01-08 06:00 UTC.

        NEW WARNING: gale, Fedje to Rørvik, Thu 18-Fri 06.

        Lindesnes to Fedje
          Thu 06-Fri 06: Wind southwest 8 to 10 m/s. Waves 2 m. Visibility good, 20 km.

        Fedje to Rørvik
          Thu 06-18: Wind southwest 8 m/s. Waves 2 m. Visibility good, 20 km.
          Thu 18-Fri 06: WARNING: gale. Wind veering northwest, increasing 17 m/s. Waves building 4.5 m.
      OK proof: APPROVE issues it, and SET goes back to editing
      """
  })
}

test "a bulletin can't be composed with a gap in it" {
  with_server(() => {
    enter_forecast()
    run("ann", ["SELECT 1 +24 +25", "SET waves 2"])
    expect send("ann", "PROOF +25")
      == "ERR gap: stretch 1 Lindesnes to Obrestad has no wind or visibility at 2027-01-08T06"
    expect send("ann", "PROOF now").starts_with("ERR past")
    expect send("ann", "PROOF +169").starts_with("ERR far")
  })
}

test "an approved proof is issued word for word, and survives a power failure" {
  with_server(() => {
    enter_forecast()
    expect send("bo", "BULLETIN") == "ERR missing: there's no such bulletin"
    proof = send("bo", "PROOF +24")
    run("bo", ["SELECT all now +24", "SHOW"])
    expect send("bo", "APPROVE") == "OK issued bulletin 1"
    expect send("bo", "APPROVE").starts_with("ERR unproofed")

    restart_with(small_config)
    bulletin = send("ann", each("BULLETIN", "BULLETIN 1"))
    expect body_of(bulletin) == body_of(proof)
    expect bulletin.contains("OK bulletin 1, approved by bo at 2027-01-07T06:1")
  })
}

test "an edit or a refused command ends proof mode" {
  with_server(() => {
    enter_forecast()
    run("ann", ["PROOF +24"])
    _ = send("ann", each("SET waves 4.5", "PROOF +25", "PROOF +2x"))
    expect send("ann", "APPROVE").starts_with("ERR unproofed")
  })
}

test "a proof goes stale when its text would change, and not otherwise" {
  with_server(() => {
    enter_forecast()
    run("bo", ["PROOF +24"])
    run("ann", ["SET wind nw 25"])
    expect send("bo", "APPROVE").starts_with("ERR stale")

    run("bo", ["PROOF +24"])
    move_clock(1h)
    expect send("bo", "APPROVE").starts_with("ERR stale")

    run("bo", ["PROOF +6"])
    run("ann", ["SET wind nw 30"])
    expect send("bo", "APPROVE") == "OK issued bulletin 1"
  })
}

test "when two forecasters approve at once, one bulletin is issued" {
  with_server(() => {
    enter_forecast()
    for name in ["ann", "bo"] { run(name, ["PROOF +24"]) }
    replies =
      simulate(only: [], () => tasks.map(["ann", "bo"], name => send(name, "APPROVE"))).sorted()
    expect replies[0].starts_with("ERR stale") and replies[1] == "OK issued bulletin 1"
  })
}

test "a short full bulletin can't withdraw a gale that has been issued" {
  with_breeze(() => {
    run("ann", ["SELECT 11-12 +12 +18", "SET wind nw 17"])
    issue(:full("+24"), 1)
    expect send("ann", "PROOF +6") == too_short(1, "2027-01-08T06")
    expect send("ann", "APPROVE").starts_with("ERR unproofed")
    expect set("wind nw 26") == ["  2 stretches need an amendment to bulletin 1: CHECK says why"]
  })
}

test "a full bulletin may end with the latest one, or after it" {
  with_breeze(() => {
    issue(:full("+12"), 1)
    expect send("ann", "PROOF +11") == too_short(1, "2027-01-07T18")
    expect send("ann", "PROOF now").starts_with("ERR past")
    expect send("ann", "PROOF +25").starts_with("ERR gap")
    expect send("ann", "PROOF +169").starts_with("ERR far")
    issue(:full("+12"), 2)
    issue(:full("+13"), 3)
    expect send("ann", "PROOF +12") == too_short(3, "2027-01-07T19")
  })
}

test "ERR short names the full bulletin, even after an amendment or a change of warnings" {
  with_breeze(() => {
    issue(:full("+12"), 1)
    run("ann", ["SELECT 5 now +3", "SET waves 4"])
    issue(:amendment, 2)
    expect send("ann", "PROOF +6") == too_short(1, "2027-01-07T18")

    restart_with(sample_with_gale_at(14))
    expect send("ann", "PROOF +6") == too_short(1, "2027-01-07T18")
    run("ann", ["SELECT 5 +12 +18"])
    expect set("wind nw 26") == ["  {outdated}"]
    issue(:full("+12"), 3)
  })
}

test "on a changed coast, a short bulletin is refused before its gaps are" {
  with_breeze(() => {
    issue(:full("+12"), 1)
    restart_with(sample_config.replace("Vardø", "Kiberg"))
    expect send("ann", "PROOF +6") == too_short(1, "2027-01-07T18")
    expect send("ann", "PROOF +12").starts_with("ERR gap")
  })
}

test "a proof that has become too short can't be approved" {
  with_breeze(() => {
    run("bo", ["PROOF +6"])
    issue(:full("+24"), 1)
    expect send("bo", "APPROVE") == too_short(1, "2027-01-08T06")
    expect send("bo", "BULLETIN 2").starts_with("ERR missing")
  })
}

test "of a short and a long bulletin that are approved at once, the later one is refused" {
  with_breeze(() => {
    run("ann", ["PROOF +24"])
    run("bo", ["PROOF +6"])
    replies = simulate(only: [], () => tasks.map(["ann", "bo"], name => send(name, "APPROVE")))
    if replies[0] == "OK issued bulletin 1" {
      expect replies[1] == too_short(1, "2027-01-08T06")
    } else {
      expect replies[0].starts_with("ERR stale") and replies[1] == "OK issued bulletin 1"
    }
  })
}

test "a clock that's put back before the latest bulletin doesn't lock the desk out" {
  with_breeze(() => {
    issue(:full("+12"), 1)
    move_clock(-3h)
    run("ann", ["SELECT all now +1"])
    expect set("wind sw 15 waves 2 vis 20000") == ["  {early}"]
    issue(:full("+1"), 2)
  })
}

test "a clock that's put back before the latest amendment doesn't lock the desk out" {
  with_breeze(() => {
    issue(:full("+12"), 1)
    move_clock(3h)
    run("ann", ["SELECT 5 now +3", "SET waves 4"])
    issue(:amendment, 2)
    move_clock(-1h)
    issue(:full("+1"), 3)
  })
}
