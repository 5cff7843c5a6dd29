// Which stretches need an amendment, and what CHECK and the amendment then say.
import tasks
import server/scenarios { move_clock, wait }
import ./harness {
  body_of, early, enter_forecast, issue, one_is_due, periods_at_stad, restart_with, run,
  sample_config, send, set, sign_in, small_config, with_breeze, with_server,
}

with scenarios

test "an amendment has only the stretches that need it, from the current hour on" {
  with_server(() => {
    enter_forecast()
    issue(:full("+24"), 1)
    run("bo", ["SELECT all now +2", "SET waves 9"])
    move_clock(2h)
    expect send("bo", "PROOF") == "ERR unneeded: no stretch needs an amendment"

    run("bo", ["SELECT 1-2 +4 +10", "SET wind sw 14", "SELECT 4 now +1", "SET vis 500"])
    expect body_of(send("bo", "PROOF")) == """
        COASTAL FORECAST 2, AMENDING 1
        Valid Thu 2027-01-07 08:00 until Fri 2027-01-08 06:00 UTC.

        WARNING: gale, Fedje to Rørvik, Thu 18-Fri 06.

        Lindesnes to Obrestad
          Thu 08-12: Wind southwest 8 m/s. Waves 2 m. Visibility good, 20 km.
          Thu 12-18: Wind increasing 14 m/s.
          Thu 18-Fri 06: Wind decreasing 8 m/s.

        Stad to Rørvik
          Thu 08-09: Wind southwest 8 m/s. Waves 2 m. Visibility very poor, 500 m.
          Thu 09-18: Visibility improving good, 20 km.
          Thu 18-Fri 06: WARNING: gale. Wind veering northwest, increasing 17 m/s. Waves building 4.5 m.

        Other stretches are as last issued.
      """
    expect send("bo", "APPROVE") == "OK issued bulletin 2"
    expect send("bo", "PROOF").starts_with("ERR unneeded")
  })
}

test "small edits add up, even across an amendment of another stretch" {
  with_server(() => {
    enter_forecast()
    issue(:full("+24"), 1)
    run("bo", ["SELECT 1 now +1", "SET waves 3", "SELECT 4 now +1", "SET waves 6"])
    run("bo", ["PROOF", "APPROVE", "SELECT 1 now +1", "SET waves 3.5"])
    proof = send("bo", "PROOF")
    expect proof.contains("3, AMENDING 1") and proof.contains("Lindesnes to Obrestad")
    expect not proof.contains("Stad")
  })
}

test "there's nothing to amend before the first bulletin, or once it has run out" {
  with_server(() => {
    expect send("bo", "PROOF").starts_with("ERR unissued")
    enter_forecast()
    issue(:full("+24"), 1)
    move_clock(24h)
    expect send("bo", "PROOF").starts_with("ERR unissued")
  })
}

test "whatever fails, an amendment is either issued or still due, and a confirmed one is kept" {
  with_server(() => {
    enter_forecast()
    issue(:full("+24"), 1)
    run("bo", ["SELECT 1 now +1", "SET wind sw 30", "PROOF"])
    reply = simulate(() => send("bo", "APPROVE"))

    wait(10s)  // An approval may still be being saved after its connection was cut.
    sign_in("later", "bo")
    is_issued = send("later", "BULLETIN").contains("2, AMENDING 1")
    expect send("later", "PROOF")
      .starts_with(if is_issued { "ERR unneeded" } else { "  COASTAL FORECAST 2" })
    expect is_issued or not reply.starts_with("OK")
  })
}

test "an edit says when an amendment is due, and CHECK says why" {
  with_server(() => {
    enter_forecast()
    issue(:full("+24"), 1)
    run("bo", ["SELECT 2-3 +10 +14"])
    expect send("bo", "SET waves 3.4").starts_with("OK set")
    expect send("bo", "CHECK") == "OK 0 stretches need an amendment to bulletin 1"

    expect body_of(send("bo", "SET wind 10 14 vis 900"))
      == "  2 stretches need an amendment to bulletin 1: CHECK says why"
    expect send("ann", "CHECK") == """
        2 Obrestad to Fedje
          2027-01-07T16 2027-01-07T20  wind shifts 145 degrees, visibility 20000 -> 900 m
        3 Fedje to Stad
          2027-01-07T16 2027-01-07T18  wind shifts 145 degrees, wind 8 -> 14 m/s, visibility 20000 -> 900 m
          2027-01-07T18 2027-01-07T20  loses gale warning, wind shifts 55 degrees, visibility 20000 -> 900 m
      OK 2 stretches need an amendment to bulletin 1
      """
  })
}

test "after a power failure, edits are still measured from what was issued" {
  with_server(() => {
    enter_forecast()
    issue(:full("+24"), 1)
    run("bo", ["SELECT 1 now +1", "SET waves 3", "SELECT 2 +20 +21", "SET wind sw 14"])
    restart_with(small_config)
    run("ann", ["SELECT 1 now +1", "SET waves 3.5", "SELECT 2 +20 +21", "SET wind sw 15"])
    expect send("ann", "CHECK") == """
        1 Lindesnes to Obrestad
          2027-01-07T06 2027-01-07T07  waves 2.0 -> 3.5 m
        2 Obrestad to Fedje
          2027-01-08T02 2027-01-08T03  gains gale warning, wind 10 -> 15 m/s
      OK 2 stretches need an amendment to bulletin 1
      """
  })
}

test "once a warning's threshold is changed, each edit asks for a full bulletin" {
  with_server(() => {
    enter_forecast()
    issue(:full("+24"), 1)
    restart_with(small_config.replace(`"wind": 15`, `"wind": 10`))
    run("ann", ["SELECT 1 now +1"])
    expect send("ann", "SET waves 2").starts_with("  outdated: ")
    expect send("ann", each("CHECK", "PROOF")).starts_with("ERR outdated: ")
    expect send("ann", "PROOF +24").contains("Obrestad to Fedje\n    Thu 06-Fri 06: WARNING: gale.")
    run("ann", ["APPROVE", "CHECK"])
  })
}

test "hours past a bulletin's end need no amendment" {
  with_server(() => {
    enter_forecast()
    run("bo", ["PROOF +6", "APPROVE", "SELECT 1 +6 +24", "SET wind sw 30"])
    expect send("bo", "CHECK") == "OK 0 stretches need an amendment to bulletin 1"
    run("bo", ["SELECT 1 +5 +6"])
    expect send("bo", "SET wind sw 30").starts_with("  1 stretch needs an amendment to bulletin 1")
  })
}

test "an edit that races an approval either stops it, or is due for an amendment" {
  with_server(() => {
    enter_forecast()
    run("ann", ["SELECT 1 now +1"])
    proof = send("bo", "PROOF +24")
    commands = [("ann", "SET wind sw 30"), ("bo", "APPROVE")]
    replies = simulate(only: [], () => tasks.map(commands, ((name, line)) => send(name, line)))
    expect replies[0].contains("OK set")
    if replies[1].starts_with("ERR stale") {
      expect send("bo", "BULLETIN").starts_with("ERR missing")
    } else {
      expect replies[1] == "OK issued bulletin 1" and body_of(replies[0]) == one_is_due
      expect body_of(send("bo", "BULLETIN")) == body_of(proof)
    }
  })
}

test "an edit made while the clock is fast loses none of the forecast" {
  with_server(() => {
    enter_forecast()
    issue(:full("+24"), 1)
    proof = send("bo", "PROOF +24")
    move_clock(12h)
    run("bo", ["SELECT all now +1", "SET vis 20000"])
    move_clock(-12h)
    expect send("bo", "PROOF +24") == proof
    expect send("bo", "CHECK") == "OK 0 stretches need an amendment to bulletin 1"
  })
}

test "after an approval while the clock was fast, a storm in the current hour isn't passed over" {
  with_server(() => {
    enter_forecast()
    issue(:full("+24"), 1)
    move_clock(3h)
    run("bo", ["SELECT 2 now +1", "SET wind sw 30", each("PROOF", "PROOF +21"), "APPROVE"])
    move_clock(-3h)

    run("bo", ["SELECT 1 now +3"])
    expect body_of(send("bo", "SET wind sw 30")) == "  {early}"
    for line in ["CHECK", "PROOF"] { expect send("bo", line) == "ERR {early}" }
    expect send("bo", "PROOF +24").contains("Obrestad\n    Thu 06-09: WARNING: gale.")
    run("bo", ["APPROVE", "CHECK"])
  })
}

test "reading doesn't end proof mode, and each bulletin keeps its own text and approver" {
  with_breeze(() => {
    issue(:full("+24"), 1)
    first = send("ann", "BULLETIN")
    run("bo", ["SELECT 11 +6 +12", "SET wind nw 17"])
    proof = send("bo", "PROOF")
    run("bo", ["HELP", "COAST", "CHECK", "BULLETIN 1"])
    expect send("bo", "APPROVE") == "OK issued bulletin 2"

    expect send("bo", "BULLETIN 1") == first and first.contains("OK bulletin 1, approved by ann ")
    second = send("bo", "BULLETIN")
    expect body_of(second) == body_of(proof) and second.contains("2, AMENDING 1")
    expect second.contains("OK bulletin 2, approved by bo ")

    expect send("bo", "BULLETIN 0") == "ERR missing: there's no such bulletin"
    for word in ["x", "-1"] {
      expect send("bo", "BULLETIN {word}") == "ERR value: expected a bulletin's number"
    }

    expect send("bo", "BULLETIN 1 2") == "ERR usage: BULLETIN [NUMBER]"
  })
}

test "new limits for amending and merging apply at once, and don't outdate the bulletin" {
  with_breeze(() => {
    issue(:full("+24"), 1)
    run("ann", ["SELECT 11 +6 +12"])
    expect set("wind sw 11").is_empty()

    restart_with(
      sample_config.replace(`"speed": 3`, `"speed": 2`).replace(`"speed": 5`, `"speed": 3`)
    )
    expect send("ann", "CHECK") == """
        11 Stad to Ona
          2027-01-07T12 2027-01-07T18  wind 8 -> 11 m/s
      OK 1 stretch needs an amendment to bulletin 1
      """
    expect periods_at_stad(send("ann", "PROOF")) == [
      "Thu 06-12: Wind southwest 8 m/s. Waves 2 m. Visibility good, 20 km.",
      "Thu 12-18: Wind increasing 11 m/s.",
      "Thu 18-Fri 06: Wind decreasing 8 m/s.",
    ]
  })
}
