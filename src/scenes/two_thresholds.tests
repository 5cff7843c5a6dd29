// Thresholds that share a name, and so make one warning.
import server/scenarios
import ./harness {
  body_of, issue, one_is_due, outdated, periods_at_stad, restart_with, run, sample_config, send,
  set, uncovered, with_breeze,
}

with scenarios

// The fifth warning is a second gale.
fn two_gales_config() -> Text {
  fog = `{ "visibility": 200 } }`
  sample_config.replace(fog, fog + `, { "name": "gale", "at": { "waves": 5 } }`)
}

test "a warning that has two thresholds is named once, in the place of the first" {
  with_breeze(hours: 168, config: two_gales_config(), () => {
    run("ann", ["SELECT 11 now +24"])
    expect set("wind sw 17 waves 5") == [uncovered("gale", "2027-01-07T06")]
    issue(:full("+24"), 1)
    expect periods_at_stad(send("ann", "BULLETIN"))
      == ["Thu 06-Fri 06: WARNING: gale. Wind southwest 17 m/s. Waves 5 m. Visibility good, 20 km."]

    run("ann", ["SELECT 11 +24 +30"])
    expect set("waves 7") == [uncovered("gale, high seas", "2027-01-08T06")]
    expect set("wind sw 15 waves 2")
      == [uncovered("gale", "2027-01-08T06"), "  OVERWRITTEN: high seas, Stad to Ona, Fri 06-12."]
  })
}

test "a warning that has two thresholds is lost only once neither is reached" {
  with_breeze(hours: 168, config: two_gales_config(), () => {
    run("ann", ["SELECT 11 now +24", "SET wind sw 17 waves 5"])
    issue(:full("+24"), 1)
    expect set("waves 4.9").is_empty()
    expect set("wind sw 14 waves 5").is_empty()
    expect send("ann", "PROOF").starts_with("ERR unneeded")

    expect set("waves 4.9") == [one_is_due]
    expect body_of(send("ann", "CHECK"))
      == "  11 Stad to Ona\n    2027-01-07T06 2027-01-08T06  loses gale warning"

    expect set("waves 7") == [one_is_due]
    expect periods_at_stad(send("ann", "PROOF")) == [
      "Thu 06-Fri 06: WARNING: gale. WARNING: high seas. Wind southwest 14 m/s. Waves 7 m. "
        + "Visibility good, 20 km.",
    ]
  })
}

test "swapping a warning's thresholds overwrites nothing, and doesn't change what's merged" {
  with_breeze(hours: 168, config: two_gales_config(), () => {
    run("ann", ["SELECT 11 now +24", "SET wind sw 15 waves 4.9", "SELECT 11 +6 +24"])
    expect set("wind sw 14 waves 5") == [uncovered("gale", "2027-01-07T12")]
    expect periods_at_stad(send("ann", "PROOF +24"))[1]
      == "Thu 12-Fri 06: WARNING: gale. Wind decreasing 14 m/s. Waves building 5 m."
    expect set("waves 2") == ["  OVERWRITTEN: gale, Stad to Ona, Thu 12-Fri 06."]
  })
}

test "moving a warning's second threshold up the config outdates the bulletin" {
  with_breeze(config: two_gales_config(), () => {
    issue(:full("+24"), 1)
    gale = `{ "wind": 15 } }`
    restart_with(sample_config.replace(gale, gale + `, { "name": "gale", "at": { "waves": 5 } }`))
    expect send("ann", "CHECK") == "ERR {outdated}"
  })
}
