// What the scenes share. A scene runs the real main on a simulated network, disk and clock.
import time
import server/scenarios { checkpoint, move_clock, power_loss, start, write_bytes }
import ../main

// ## The server and its clock

pub const config_file = """
  \{
    "coast": \{ "points": ["Lindesnes", "Obrestad", "Fedje", "Stad", "Rørvik"] },
    "warnings": [\{ "name": "gale", "at": \{ "wind": 15 } }],
    "merge_within": \{ "direction": 30, "speed": 3, "waves": 0.5 },
    "amend_at": \{
      "direction": 45, "direction_from_speed": 6, "speed": 5, "waves": 1.5, "visibility_steps": [1000]
    }
  }
  """

pub const sample_config: Str = embed "../../norway.json"

const forecasters = "ann:token-of-ann-0123456789,bo:token-of-bo-0123456789"

// Runs `scenario` against a new server, at 06:10 on Thursday 7 January 2027. The connections "ann"
// and "bo" are signed in.
pub fn with_server(scenario: fn()) { with_config(config_file, scenario) }

pub fn with_config(config: Str, scenario: fn()) {
  scenarios.run(
    main.main,
    settings: [
      "--listen",
      "127.0.0.1:8090",
      "--config",
      "config.json",
      "FORECASTERS={forecasters}",
    ],
    files: [("config.json", config)],
    () => {
      morning = time.parse("2027-01-07T06:10:00Z") else panic("that's a time")
      move_clock(morning - Moment.from_ms(checkpoint().at))
      for name in ["ann", "bo"] { sign_in(name, name) }
      scenario()
    },
  )
}

// Runs `scenario` once the sample coast has a moderate breeze for 24 hours. Nothing is issued.
pub fn with_breeze(scenario: fn()) {
  with_config(sample_config, () => {
    run("ann", ["SELECT all now +24"])
    expect send("ann", "SET wind sw 8 waves 2 vis 20000").starts_with("OK set")
    scenario()
  })
}

// Runs `scenario` once the coast has a moderate breeze for the whole week. Nothing is issued.
pub fn with_breezy_week(scenario: fn(), config: Str = sample_config) {
  with_config(config, () => {
    run("ann", ["SELECT all now +168", "SET wind sw 8 waves 2 vis 20000"])
    scenario()
  })
}

pub fn restart_with(config: Str) {
  power_loss()
  scenarios.write_file("config.json", config)
  start([])
  expect write_bytes("ann", "", 1s).is_closed()  // The next write then makes a new connection.
  sign_in("ann", "ann")
}

pub fn set_clock(to: Str) {
  move_clock((time.parse(to) else panic("that's a time")) - Moment.from_ms(checkpoint().at))
}

// ## Commands

// Sends a line on the named connection, which stays open, and returns the reply.
pub fn send(connection: Str, line: Str) -> Text {
  write_bytes(connection, "{line}\n", 10s).bytes().utf8_lossy().trim_end()
}

// Sends each line, and expects it to succeed.
pub fn run(connection: Str, lines: [Str]) {
  for line in lines {
    expect send(connection, line).lines().last()?.starts_with("OK") == true
  }
}

pub fn sign_in(connection: Str, name: Str) {
  reply = send(connection, "LOGIN token-of-{name}-0123456789")
  expect reply.ends_with("OK hello {name}: HELP lists the commands")
}

// Returns the lines that come before the OK.
pub fn set(values: Str) -> List<Text> {
  var lines = send("ann", "SET {values}").lines().map(line => "{line}")
  expect lines.pop()?.starts_with("OK set") == true
  lines
}

pub fn set_wind(speed: Int, selection: Str) {
  run("ann", ["SELECT {selection}", "SET wind nw {speed}"])
}

pub fn warnings(connection: Str = "ann") -> List<Text> {
  send(connection, "WARNINGS").lines().map(line => "{line}")
}

pub fn enter_forecast() {
  run("ann", [
    "SELECT all now +24",
    "SET wind sw 8 waves 2 vis 20000",
    "SELECT 2 now +24",
    "SET wind sw 10",
    "SELECT 3-4 +12 +24",
    "SET wind nw 17 waves 4.5",
  ])
}

pub fn issue_forecast() {
  enter_forecast()
  run("ann", ["PROOF +24", "APPROVE"])
}

pub fn issue(until: Str, number: Int) {
  run("ann", ["PROOF {until}"])
  expect send("ann", "APPROVE") == "OK issued bulletin {number}"
}

// Issues a full bulletin, or an amendment if `until` is empty, and returns its block.
pub fn issued_block(until: Str) -> List<Text> {
  proof = send("ann", "PROOF {until}")
  run("ann", ["APPROVE"])
  expect body_of(send("ann", "BULLETIN")) == body_of(proof)
  block_of(proof)
}

// ## Replies

// A reply without its last line.
pub fn body_of(reply: Str) -> Text { reply.cut_last('\n').0 }

pub fn unindented(lines: Str) -> List<Text> {
  lines.lines().map(line => "{line.trim_prefix("  ")}")
}

pub fn block_of(reply: Str) -> List<Text> { unindented(reply.split_text("\n\n").list()[1]) }

pub const one_is_due = "  1 stretch needs an amendment to bulletin 1: CHECK says why"
pub const outdated = "outdated: the coast or the warnings have changed, so issue a full bulletin"
pub const early = "early: the latest bulletin begins after the current hour, so issue a full one"

pub fn too_short(number: Int, until: Str) -> Text {
  "ERR short: bulletin {number} runs until {until}, so PROOF at least that far"
}

pub fn uncovered(names: Str, from: Str) -> Text {
  "  uncovered: no bulletin warns of {names} from {from}"
}
