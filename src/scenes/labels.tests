// How labels name the day that's a week ahead.
import server/scenarios { move_clock }
import ./harness { issue, latest_block, one_is_due, send, set, set_wind, warnings, with_breeze }

with scenarios

test "next week's hours don't read as today's, and lose their `next` once the day has turned" {
  with_breeze(hours: 168, () => {
    set_wind(17, "11 +163 +168")
    set_wind(17, "13 +156 +162")
    set_wind(17, "15 +156 +163")
    issue(:full("+168"), 1)
    expect latest_block() == [
      "NEW WARNING: gale, Stad to Ona, next Thu 01-06.",
      "NEW WARNING: gale, Frøya to Halten, Wed 18-24.",
      "NEW WARNING: gale, Rørvik to Sandnessjøen, Wed 18-next Thu 01.",
    ]

    bulletin = send("ann", "BULLETIN")
    areas =
      bulletin.split_text("\n\n").map(area => area.lines().map(line => "{line.cut(':').0.trim()}"))
    expect areas[2] == ["Swedish border to Stad", "Thu 06-next Thu 06"]
    expect areas[3] == ["Stad to Ona", "Thu 06-next Thu 01", "next Thu 01-06"]

    move_clock(18h)
    expect warnings() == [
      "  WARNING: gale, Stad to Ona, Thu 01-06.",
      "  WARNING: gale, Frøya to Halten, Wed 18-24.",
      "  WARNING: gale, Rørvik to Sandnessjøen, Wed 18-Thu 01.",
      "OK warnings at bulletin 1",
    ]

    expect send("ann", "BULLETIN") == bulletin
  })
}

test "UNISSUED, OVERWRITTEN and CANCELLED lines say `next` too" {
  with_breeze(hours: 168, () => {
    gale = "gale, Stad to Ona, next Thu 01-06."
    set_wind(17, "11 +163 +168")
    expect warnings()[0] == "  UNISSUED: {gale}"
    expect set("wind sw 8") == ["  OVERWRITTEN: {gale}"]

    set_wind(17, "11 +163 +168")
    issue(:full("+168"), 1)
    expect warnings()[0] == "  WARNING: {gale}"
    expect set("wind sw 8") == [one_is_due]
    issue(:amendment, 2)
    expect latest_block() == ["No warnings.", "CANCELLED: {gale}"]
  })
}
