// What the scenes share. A scene runs the real main on a simulated network, disk and clock.
import time
import server/scenarios { checkpoint, move_clock, power_loss, start, write_bytes }
import ../main

// ## The server and its clock

pub const small_config = """
  \{
    "coast": \{ "points": ["Lindesnes", "Obrestad", "Fedje", "Stad", "Rørvik"] },
    "warnings": [\{ "name": "gale", "at": \{ "wind": 15 } }],
    "merge_within": \{ "direction": 30, "speed": 3, "waves": 0.5 },
    "amend_at": \{
      "direction": 45, "direction_from_speed": 6, "speed": 5, "waves": 1.5, "visibility_steps": [1000]
    }
  }
  """

pub const sample_config: Str = embed "../../norway.json"

// The sample config, with the gale's threshold moved from 15 m/s.
pub fn sample_with_gale_at(speed: Int) -> Text {
  sample_config.replace(`"wind": 15`, "\"wind\": {speed}")
}

// The sample config, with other points. `edit_points` gets each of them in its quotes.
pub fn sample_with_points(edit_points: fn(List<Text>) -> List<Text>) -> Text {
  listed = (sample_config.cut('[').1 else panic("the points are its first list")).cut(']').0
  points = edit_points(listed.split(',').map(point => "{point.trim()}"))
  sample_config.replace(listed, points.join(", "))
}

pub const forecasters = "ann:token-of-ann-0123456789,bo:token-of-bo-0123456789"

// Runs `scenario` against a new server, at 06:10 on Thursday 7 January 2027. The connections "ann"
// and "bo" are signed in.
pub fn with_server(config: Str = small_config, scenario: fn()) {
  scenarios.run(
    main.main,
    settings: [
      "--listen",
      "127.0.0.1:8090",
      "--config",
      "config.json",
      "FORECASTERS={forecasters}",
    ],
    files: [("config.json", config)],
    () => {
      set_clock("2027-01-07T06:10:00Z")
      for name in ["ann", "bo"] { sign_in(name, name) }
      scenario()
    },
  )
}

// Runs `scenario` once ann has selected the whole coast for that many hours, and given it a
// moderate breeze. Nothing is issued.
pub fn with_breeze(hours: Int = 24, config: Str = sample_config, scenario: fn()) {
  with_server(config, () => {
    run("ann", ["SELECT all now +{hours}"])
    expect set("wind sw 8 waves 2 vis 20000").is_empty()
    scenario()
  })
}

// Cuts the power, and starts the server again. Both forecasters get new sessions.
pub fn restart_with(config: Str) {
  power_loss()
  scenarios.write_file("config.json", config)
  start([])
  for name in ["ann", "bo"] {
    scenarios.close(name)
    sign_in(name, name)
  }
}

pub fn set_clock(to: Str) {
  move_clock((time.parse(to) else panic("that's a time")) - Moment.from_ms(checkpoint().at))
}

// ## Commands

// Sends a line on the named connection, which stays open, and returns the reply.
pub fn send(connection: Str, line: Str) -> Text {
  write_bytes(connection, "{line}\n", 10s).bytes().utf8_lossy().trim_end()
}

// Sends each line, and expects it to succeed.
pub fn run(connection: Str, lines: [Str]) {
  for line in lines {
    expect send(connection, line).lines().last()?.starts_with("OK") == true
  }
}

pub fn sign_in(connection: Str, name: Str) {
  reply = send(connection, "LOGIN token-of-{name}-0123456789")
  expect reply.ends_with("OK hello {name}: HELP lists the commands")
}

// Returns the lines that come before the OK.
pub fn set(values: Str) -> List<Text> {
  var lines = send("ann", "SET {values}").lines().map(line => "{line}")
  expect lines.pop()?.starts_with("OK set") == true
  lines
}

pub fn set_wind(speed: Int, selection: Str) {
  run("ann", ["SELECT {selection}", "SET wind nw {speed}"])
}

pub fn warnings(connection: Str = "ann") -> List<Text> {
  send(connection, "WARNINGS").lines().map(line => "{line}")
}

pub fn enter_forecast() {
  run("ann", [
    "SELECT all now +24",
    "SET wind sw 8 waves 2 vis 20000",
    "SELECT 2 now +24",
    "SET wind sw 10",
    "SELECT 3-4 +12 +24",
    "SET wind nw 17 waves 4.5",
  ])
}

pub type Kind = full(until: Text) | amendment

// Has ann proof a bulletin and approve it. It has to be issued word for word, under that number.
pub fn issue(kind: Kind, number: Int) {
  proof = send("ann", if kind is :full(until) { "PROOF {until}" } else { "PROOF" })
  expect proof.lines().last()?.starts_with("OK proof") == true
  expect send("ann", "APPROVE") == "OK issued bulletin {number}"
  expect body_of(send("ann", "BULLETIN")) == body_of(proof)
}

pub fn latest_block() -> List<Text> { block_of(send("ann", "BULLETIN")) }

// ## Replies

// A reply without its last line.
pub fn body_of(reply: Str) -> Text { reply.cut_last('\n').0 }

pub fn unindented(lines: Str) -> List<Text> {
  lines.lines().map(line => "{line.trim_prefix("  ")}")
}

pub fn block_of(reply: Str) -> List<Text> { unindented(reply.split_text("\n\n").list()[1]) }

pub fn periods_at_stad(reply: Str) -> List<Text> {
  rest = reply.cut_text("\n  Stad to Ona\n").1 else panic("it has that area")
  rest.cut_text("\n\n").0.lines().map(line => "{line.trim()}")
}

pub const one_is_due = "  1 stretch needs an amendment to bulletin 1: CHECK says why"
pub const outdated = "outdated: the coast or the warnings have changed, so issue a full bulletin"
pub const early = "early: the latest bulletin begins after the current hour, so issue a full one"

pub fn too_short(number: Int, until: Str) -> Text {
  "ERR short: bulletin {number} runs until {until}, so PROOF at least that far"
}

pub fn uncovered(names: Str, from: Str) -> Text {
  "  uncovered: no bulletin warns of {names} from {from}"
}
