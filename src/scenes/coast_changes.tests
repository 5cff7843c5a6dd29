// What becomes of the values of stretches that leave the coast.
import server/scenarios { move_clock, wait }
import ./harness {
  body_of, enter_forecast, issue, restart_with, run, sample_config, sample_with_points, send,
  set_wind, small_config, with_breeze, with_server,
}

with scenarios

fn split_config() -> Text { sample_config.replace(`"Stad", `, `"Stad", "Svinøy", `) }

test "undoing a split doesn't bring back the breeze from before its storm" {
  with_breeze(hours: 168, () => {
    issue(:full("+24"), 1)
    restart_with(split_config())
    run("ann", ["SELECT 11-12 now +24", "SET wind nw 26 waves 8 vis 5000"])
    issue(:full("+24"), 2)
    restart_with(sample_config)
    expect send("ann", "PROOF +24")
      == "ERR gap: stretch 11 Stad to Ona has no wind or waves or visibility at 2027-01-07T06"

    run("ann", ["SELECT 10-12 now +168"])
    expect body_of(send("ann", "SHOW")) == """
        10 Bulandet to Stad
          2027-01-07T06 2027-01-14T06  wind 225 8 waves 2.0 vis 20000
        11 Stad to Ona
          2027-01-07T06 2027-01-14T06  wind - waves - vis -
        12 Ona to Frøya
          2027-01-07T06 2027-01-14T06  wind 225 8 waves 2.0 vis 20000
      """

    run("ann", ["SELECT 11 now +24", "SET wind nw 26 waves 8 vis 5000"])
    issue(:full("+24"), 3)
  })
}

test "values come back if nothing was issued in between, but even an amendment discards them" {
  with_breeze(hours: 168, () => {
    issue(:full("+24"), 1)
    restart_with(split_config())
    run("ann", ["SELECT 11-12 now +24", "SET wind sw 9 waves 2 vis 20000", "PROOF +24"])
    restart_with(sample_config)
    expect send("ann", "CHECK") == "OK 0 stretches need an amendment to bulletin 1"

    set_wind(26, "11 +6 +12")
    issue(:amendment, 2)
    restart_with(split_config())
    expect send("ann", "PROOF +24")
      == "ERR gap: stretch 11 Stad to Svinøy has no wind or waves or visibility at 2027-01-07T06"
  })
}

test "an approval that's refused discards nothing" {
  with_breeze(hours: 168, () => {
    restart_with(split_config())
    run("ann", ["SELECT 11-12 now +24", "SET wind sw 9 waves 2 vis 20000", "PROOF +24"])
    move_clock(1h)
    expect send("ann", "APPROVE").starts_with("ERR stale")
    restart_with(sample_config)
    issue(:full("+24"), 1)
  })
}

test "whatever fails, values are discarded exactly if the bulletin was issued" {
  with_server(() => {
    enter_forecast()
    restart_with(small_config.replace(`, "Rørvik"`, ""))
    run("ann", ["PROOF +24"])
    _ = simulate(() => send("ann", "APPROVE"))

    wait(10s)  // An approval may still be being saved after its connection was cut.
    restart_with(small_config)
    is_issued = send("bo", "BULLETIN").contains("OK bulletin 1")
    expect send("bo", "PROOF +24")
      .starts_with(if is_issued { "ERR gap: stretch 4 " } else { "  COASTAL FORECAST 1" })
  })
}

test "a coast that's listed in reverse has none of the values" {
  with_breeze(() => {
    restart_with(sample_with_points(points => points.reversed()))
    expect send("ann", "PROOF +24")
      == "ERR gap: stretch 1 Russian border to Vardø has no wind or waves or visibility at "
        + "2027-01-07T06"
  })
}
