// What SET's reply says needs issuing.
import tasks
import server/scenarios { move_clock, set_disk_fault }
import ./harness {
  body_of, enter_forecast, issue, one_is_due, run, send, set, set_clock, sign_in, uncovered,
  with_breeze, with_server,
}

with scenarios

test "an edit that's being saved as the hour turns still says that an amendment is due" {
  with_server(() => {
    enter_forecast()
    issue(:full("+24"), 1)
    names = List.filled_by(8, at => "console {at}")
    for name in names {
      sign_in(name, "ann")
      run(name, ["SELECT 1 now +6"])
    }

    // The later edits are made in the new hour, and are saved along with earlier ones.
    set_disk_fault(:slow(2s))
    set_clock("2027-01-07T06:59:59Z")
    replies = tasks.map_index(names.size, at => {
      _ = tasks.sleep(200ms * at)
      send(names[at], "SET wind sw 30")
    })

    for reply in replies { expect body_of(reply) == one_is_due }
  })
}

test "an edit says that an amendment is due once the clock has been put back across the hour" {
  with_server(() => {
    enter_forecast()
    issue(:full("+24"), 1)
    set_clock("2027-01-07T07:00:05Z")
    run("bo", ["SELECT 1 now +6", "SET waves 2"])
    move_clock(-20s)
    expect body_of(send("bo", "SET wind sw 30")) == one_is_due
  })
}

test "a SET past the bulletin's end names the warnings that its own values reach" {
  with_breeze(() => {
    issue(:full("+12"), 1)
    run("ann", ["SELECT 11-12 +12 +18"])
    expect set("wind nw 26") == [uncovered("gale, storm", "2027-01-07T18")]
    expect set("waves 3").is_empty()
    expect send("ann", "CHECK") == "OK 0 stretches need an amendment to bulletin 1"
    expect set("wind nw 14 vis 201") == [
      "  OVERWRITTEN: gale, Stad to Frøya, Thu 18-24.",
      "  OVERWRITTEN: storm, Stad to Frøya, Thu 18-24.",
    ]
    expect set("vis 200") == [uncovered("dense fog", "2027-01-07T18")]
  })
}

test "an uncovered line follows the reminder of an amendment, and begins where the bulletin ends" {
  with_breeze(() => {
    issue(:full("+12"), 1)
    run("ann", ["SELECT 5 +3 +12"])
    expect set("waves 7 wind nw 15") == [one_is_due]
    run("ann", ["SELECT 5 +3 +13"])
    expect set("waves 7 wind nw 15") == [one_is_due, uncovered("gale, high seas", "2027-01-07T18")]
  })
}

test "with nothing issued, a warning is uncovered even in hours that have no other values" {
  with_breeze(() => {
    run("ann", ["SELECT 3 +30 +36"])
    expect set("wind sw 15") == [uncovered("gale", "2027-01-08T12")]
  })
}

test "once the bulletin has ended, a warning is uncovered, and the next may be of any length" {
  with_breeze(() => {
    issue(:full("+12"), 1)
    move_clock(12h)
    run("ann", ["SELECT 3 now +2"])
    expect set("wind sw 15") == [uncovered("gale", "2027-01-07T18")]
    issue(:full("+1"), 2)
  })
}

test "hours that have passed since they were selected aren't called uncovered" {
  with_breeze(() => {
    run("ann", ["SELECT 3 now +6"])
    move_clock(2h)
    expect set("wind sw 15") == [uncovered("gale", "2027-01-07T08")]
  })
}

test "a storm that races a longer bulletin stops it as uncovered, or is due for an amendment" {
  with_breeze(() => {
    issue(:full("+12"), 1)
    run("ann", ["SELECT 5 +12 +18"])
    run("bo", ["PROOF +24"])
    commands = [("ann", "SET wind nw 26"), ("bo", "APPROVE")]
    replies = simulate(only: [], () => tasks.map(commands, ((name, line)) => send(name, line)))
    if replies[1].starts_with("ERR stale") {
      expect body_of(replies[0]) == uncovered("gale, storm", "2027-01-07T18")
    } else {
      expect replies[1] == "OK issued bulletin 2"
      expect body_of(replies[0]) == "  1 stretch needs an amendment to bulletin 2: CHECK says why"
    }
  })
}

test "a gap in the bulletin's hours doesn't hide a storm, inside them or past them" {
  with_breeze(() => {
    issue(:full("+12"), 1)
    move_clock(200h)  // An edit on a clock that's this fast drops its stretch's values.
    run("ann", ["SELECT 1 now +1", "SET waves 2"])
    move_clock(-200h)

    gap = "  gap: stretch 1 Swedish border to Jomfruland has no wind or waves or visibility at "
      + "2027-01-07T06"
    run("ann", ["SELECT 5 +3 +13"])
    expect set("wind nw 26") == [gap, uncovered("gale, storm", "2027-01-07T18")]
    run("ann", ["SELECT 5 +3 +12"])
    expect set("waves 3") == [gap]
    expect set("wind nw 26")
      == [gap, "  unchecked: gale, storm may need an amendment, so fill the gap and CHECK"]
  })
}
