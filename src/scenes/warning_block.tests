// The block of warnings at the top of a bulletin.
import server/scenarios { move_clock }
import ./harness {
  block_of, body_of, early, issue, latest_block, outdated, periods_at_stad, restart_with, run,
  sample_config, sample_with_gale_at, send, set, set_wind, warnings, with_breeze,
}

with scenarios

const replaces_all = "This bulletin replaces all earlier warnings."

test "a bulletin with no warnings says so" {
  with_breeze(() => {
    issue(:full("+24"), 1)
    expect send("ann", "BULLETIN")
      .contains(" UTC.\n\n  No warnings.\n\n  Swedish border to Russian border\n")
    expect warnings() == ["OK warnings at bulletin 1"]
  })
}

test "each run of stretches gets a WARNING line, which is NEW if any of it wasn't in force" {
  with_breeze(() => {
    set_wind(17, "11-12 +6 +12")
    set_wind(26, "13 +8 +14")
    set_wind(15, "15 now +2")
    run("ann", ["SELECT 1 +3 +5", "SET vis 200"])
    issue(:full("+24"), 1)
    expect latest_block() == [
      "NEW WARNING: gale, Stad to Halten, Thu 12-20, in part.",
      "NEW WARNING: gale, Rørvik to Sandnessjøen, Thu 06-08.",
      "NEW WARNING: storm, Frøya to Halten, Thu 14-20.",
      "NEW WARNING: dense fog, Swedish border to Jomfruland, Thu 09-11.",
    ]

    set_wind(15, "15 +4 +5")
    issue(:full("+24"), 2)
    expect latest_block() == [
      "WARNING: gale, Stad to Halten, Thu 12-20, in part.",
      "NEW WARNING: gale, Rørvik to Sandnessjøen, Thu 06-11, in part.",
      "WARNING: storm, Frøya to Halten, Thu 14-20.",
      "WARNING: dense fog, Swedish border to Jomfruland, Thu 09-11.",
    ]
  })
}

test "an amendment cancels just what's lost, once, and its block speaks for the whole coast" {
  with_breeze(() => {
    set_wind(26, "11-13 +6 +18")
    issue(:full("+24"), 1)
    set_wind(17, "11-12 +6 +9")
    set_wind(17, "11-12 +15 +18")
    set_wind(8, "13 +6 +18")
    issue(:amendment, 2)
    block = latest_block()
    expect block == [
      "WARNING: gale, Stad to Frøya, Thu 12-24.",
      "WARNING: storm, Stad to Frøya, Thu 15-21.",
      "CANCELLED: gale, Frøya to Halten, Thu 12-24.",
      "CANCELLED: storm, Stad to Frøya, Thu 12-15, Thu 21-24.",
      "CANCELLED: storm, Frøya to Halten, Thu 12-24.",
    ]

    run("ann", ["SELECT 1 now +3", "SET waves 4"])
    issue(:amendment, 3)
    expect latest_block() == block[..2]
    parts = send("ann", "BULLETIN").split_text("\n\n").map(part => "{part.lines()[0]}")
    expect parts[2..] == ["  Swedish border to Jomfruland", "  Other stretches are as last issued."]
  })
}

test "a full bulletin cancels a warning that was issued before a restart" {
  with_breeze(() => {
    set_wind(17, "11-12 +6 +12")
    issue(:full("+12"), 1)
    restart_with(sample_config)
    set_wind(8, "11-12 +6 +12")
    expect warnings() == ["  WARNING: gale, Stad to Frøya, Thu 12-18.", "OK warnings at bulletin 1"]
    issue(:full("+24"), 2)
    expect latest_block() == ["No warnings.", "CANCELLED: gale, Stad to Frøya, Thu 12-18."]
  })
}

test "hours that are over have no warnings, and need no cancellation" {
  with_breeze(() => {
    set_wind(17, "11 now +6")
    set_wind(17, "13 now +2")
    issue(:full("+12"), 1)
    move_clock(3h)
    expect warnings() == ["  WARNING: gale, Stad to Ona, Thu 09-12.", "OK warnings at bulletin 1"]
    set_wind(8, "11 now +3")
    issue(:amendment, 2)
    expect latest_block() == ["No warnings.", "CANCELLED: gale, Stad to Ona, Thu 09-12."]
    expect warnings() == ["OK warnings at bulletin 2"]
    move_clock(9h)
    expect warnings() == ["OK no bulletin is in force"]
  })
}

test "once a threshold has changed, a bulletin replaces all earlier warnings" {
  with_breeze(() => {
    set_wind(17, "11 +6 +12")
    set_wind(15, "13 +6 +12")
    issue(:full("+24"), 1)
    restart_with(sample_with_gale_at(16))
    expect warnings() == ["ERR {outdated}"]
    issue(:full("+24"), 2)
    expect latest_block() == ["NEW WARNING: gale, Stad to Ona, Thu 12-18.", replaces_all]
  })
}

test "once the clock has been put back, even a bulletin with no warnings replaces all earlier ones" {
  with_breeze(() => {
    move_clock(3h)
    set_wind(17, "11 +6 +12")
    issue(:full("+12"), 1)
    move_clock(-3h)
    expect warnings() == ["ERR {early}"]
    issue(:full("+2"), 2)
    expect latest_block() == ["No warnings.", replaces_all]
  })
}

test "a bulletin that has ended leaves nothing to replace, even if a threshold has changed" {
  with_breeze(() => {
    set_wind(17, "11 now +12")
    issue(:full("+6"), 1)
    move_clock(6h)
    restart_with(sample_with_gale_at(16))
    issue(:full("+6"), 2)
    expect latest_block() == ["NEW WARNING: gale, Stad to Ona, Thu 12-18."]
  })
}

test "a warning that has two thresholds isn't cancelled while either is reached" {
  with_breeze(() => {
    restart_with(sample_config.replace("high seas", "gale"))
    set_wind(17, "11 +6 +12")
    issue(:full("+24"), 1)
    run("ann", ["SET wind nw 8", "SELECT 11 +6 +9", "SET waves 7"])
    issue(:amendment, 2)
    expect latest_block()
      == ["WARNING: gale, Stad to Ona, Thu 12-15.", "CANCELLED: gale, Stad to Ona, Thu 15-18."]
  })
}

test "warnings in another order outdate the bulletin, until they're put back" {
  with_breeze(() => {
    set_wind(26, "11 +6 +12")
    issue(:full("+24"), 1)

    gale = `{ "name": "gale", "at": { "wind": 15 } },`
    storm = `{ "name": "storm", "at": { "wind": 25 } },`
    restart_with(sample_config.replace(gale, "").replace(storm, storm + gale))
    for line in ["CHECK", "WARNINGS"] { expect send("ann", line) == "ERR {outdated}" }
    proof = send("ann", "PROOF +24")
    expect periods_at_stad(proof)[1].starts_with("Thu 12-18: WARNING: storm. WARNING: gale.")
    expect block_of(proof) == [
      "NEW WARNING: storm, Stad to Ona, Thu 12-18.",
      "NEW WARNING: gale, Stad to Ona, Thu 12-18.",
      replaces_all,
    ]

    restart_with(sample_config)
    expect warnings() == [
      "  WARNING: gale, Stad to Ona, Thu 12-18.",
      "  WARNING: storm, Stad to Ona, Thu 12-18.",
      "OK warnings at bulletin 1",
    ]
  })
}

test "with no warnings in the config, even the most extreme values have none" {
  (start, rest) = sample_config.cut_text(`"warnings": [`)
  end = rest?.cut(']').1 else panic("the sample lists its warnings")
  with_breeze(config: start + `"warnings": []` + end, () => {
    expect set("wind n 99 waves 40 vis 0").is_empty()
    expect warnings() == ["OK no bulletin is in force"]
    proof = send("ann", "PROOF +24")
    expect block_of(proof) == ["No warnings."]
    area = "\n  Swedish border to Russian border\n    Thu 06-Fri 06:"
    expect body_of(proof)
      .ends_with("{area} Wind north 99 m/s. Waves 40 m. Visibility very poor, 0 m.")

    expect set("wind calm waves 0 vis 100000").is_empty()
    expect body_of(send("ann", "PROOF +24"))
      .ends_with("{area} Wind calm. Waves 0 m. Visibility good, 100 km.")
  })
}
