// These tests run the real main on a simulated network, disk and clock.
import time
import server/scenarios { checkpoint, move_clock, write_bytes }

with scenarios

const config_file = """
  \{
    "coast": \{ "points": ["Lindesnes", "Obrestad", "Fedje", "Stad", "Rørvik"] }
  }
  """

// Runs `scenario` against a new server, at 06:10 on Thursday 7 January 2027.
fn with_server(scenario: fn()) {
  scenarios.run(
    main,
    settings: ["--listen", "127.0.0.1:8090", "--config", "config.json"],
    files: [("config.json", config_file)],
    () => {
      morning = time.parse("2027-01-07T06:10:00Z") else panic("that's a time")
      move_clock(morning - Moment.from_ms(checkpoint().at))
      scenario()
    },
  )
}

// Sends a line on the named connection, which stays open, and returns the reply.
fn send(connection: Str, line: Str) -> Text {
  write_bytes(connection, "{line}\n", 10s).bytes().utf8_lossy().trim_end()
}

test "a forecaster selects stretches and hours, and sets their values" {
  with_server(() => {
    expect send("ann", "SET waves 2") == "ERR unselected: SELECT some stretches and hours first"
    expect send("ann", "SELECT 2-3 now +6")
      == "OK selected Obrestad to Stad, 2027-01-07T06 until 2027-01-07T12"
    expect send("ann", "SET waves 2")
      == "OK set Obrestad to Stad, 2027-01-07T06 until 2027-01-07T12"
    expect send("ann", "STE waves 2") == "ERR unknown: that isn't a command"
  })
}

test "only the week ahead can be selected" {
  with_server(() => {
    expect send("ann", "SELECT all 2027-01-07T00 now") == "ERR past: those hours are over"
    expect send("ann", "SELECT all now +169").starts_with("ERR far")
    expect send("ann", "SELECT all 2027-01-07T00 +168")
      == "OK selected Lindesnes to Rørvik, 2027-01-07T06 until 2027-01-14T06"
  })
}
