// Parses a line into a command. README.md describes them.
import ./coast { Coast, Stretches }
import ./compass { Direction, Point }
import ./composer { Request }
import ./draft { Selection }
import ./hours { Hour, Span }
import ./refusal { Refusal }
import ./weather { Entry, Height, Metres, Speed, Visibility, Wind }

pub type Command =
  | help
  | coast
  | select(Selection)
  | set(Entry)
  | show
  | check
  | warnings
  | proof(Request)
  | approve
  | bulletin(number: Int?)

table Verb | form: Str                              | purpose: Str {
  help     | "HELP"                                 | "list the commands"
  coast    | "COAST"                                | "list the stretches"
  select   | "SELECT all|N|N-M FROM UNTIL"          | "select stretches and hours"
  set      | "SET [wind DIR M/S] [waves M] [vis M]" | "set the selection's values"
  show     | "SHOW"                                 | "list the selection's values"
  check    | "CHECK"                                | "list what needs an amendment, and why"
  warnings | "WARNINGS"                             | "list the warnings in force, and those not issued"
  proof    | "PROOF [UNTIL]"                        | "compose a bulletin, or an amendment"
  approve  | "APPROVE"                              | "issue the proof"
  bulletin | "BULLETIN [NUMBER]"                    | "read an issued bulletin, or the latest"
}

pub fn help() -> Text {
  Verb.all.map(verb => "{verb.form.pad_end(38)}{verb.purpose}\n").join("")
    + "{"QUIT".pad_end(38)}leave\n"
    + "An hour is now, +6 or 2027-01-07T18, in UTC. A wind is 225 12, sw 12 or calm.\n"
}

fn verb_of(line: Str) -> Verb? { Verb.from_name((try line.words().first()).lower_ascii()) }

// A line that begins with no command's name may be a misspelled SELECT.
pub fn may_mean_select(line: Str) -> Bool { verb_of(line) is none | some(:select) }

// Case doesn't matter.
pub fn parse(line: Str, coast: Coast, now: Hour) -> Command {
  verb = verb_of(line) else fail Refusal.unknown
  lower = line.lower_ascii()
  words = lower.words().list()
  match (verb, words[1..]) {
    (:help, []) => :help
    (:coast, []) => :coast
    (:select, [stretches, from, until]) => :select(Selection {
      stretches: parse_stretches(stretches, coast),
      span: parse_span(from, until, now),
    })
    (:set, [_, ..]) => :set(parse_entry(words[1..]))
    (:show, []) => :show
    (:check, []) => :check
    (:warnings, []) => :warnings
    (:proof, []) => :proof(:amendment)
    (:proof, [until]) => :proof(:full(parse_hour(until, now)))
    (:approve, []) => :approve
    (:bulletin, []) => :bulletin(none)
    (:bulletin, [number]) => :bulletin(parse_bulletin_number(number))
    else => fail Refusal.usage(verb.form)
  }
}

// At the console, stretches are numbered from 1, and a range includes both of its ends.
fn parse_stretches(word: Str, coast: Coast) -> Stretches {
  if word == "all" { return Stretches { first: 0, end: coast.size() } }
  (left, right) = word.cut('-')
  if left.parse_digits(10) is some(first)
      and (right else left).parse_digits(10) is some(last)
      and 1 <= first <= last <= coast.size() {
    return Stretches { first: first - 1, end: last }
  }

  fail Refusal.value("all, a stretch from 1 to {coast.size()}, or a rising range such as 1-2")
}

fn parse_span(from_word: Str, until_word: Str, now: Hour) -> Span {
  from = parse_hour(from_word, now)
  until = parse_hour(until_word, now)
  if until <= from { fail Refusal.value("UNTIL to be later than FROM") }
  Span { from, until }
}

fn parse_hour(word: Str, now: Hour) -> Hour {
  hours.parse(word, now) else fail Refusal.value("an hour such as now, +6 or {hours.text(now)}")
}

fn parse_bulletin_number(word: Str) -> Int {
  word.parse_digits(10) else fail Refusal.value("a bulletin's number")
}

fn parse_entry(words: [Str]) -> Entry {
  var entry = Entry {}, at = 0
  while at < words.size {
    match words[at..] {
      ["wind", "calm", ..] if entry.wind is none => entry.wind = weather.calm
      ["wind", direction, speed, ..] if entry.wind is none => {
        entry.wind = parse_wind(direction, speed)
        at += 1
      }
      ["waves", height, ..] if entry.waves is none => entry.waves = parse_height(height)
      ["vis", metres, ..] if entry.visibility is none => entry.visibility = parse_visibility(metres)
      else => fail Refusal.usage(Verb.set.form)
    }

    at += 2
  }

  entry
}

fn parse_wind(direction_word: Str, speed_word: Str) -> Wind {
  direction = parse_direction(direction_word)
    else fail Refusal.value("a direction from 0 to 360 degrees, or a point such as SW")
  speed = parse_speed(speed_word) else fail Refusal.value("a speed from 0 to 99 m/s")
  if speed == 0 { weather.calm } else { Wind { direction, speed } }
}

fn parse_direction(word: Str) -> Direction? {
  if Point.from_name(word) is some(point) { return point.direction() }
  degrees = try word.parse_digits(10)
  if degrees == 360 { 0 } else { Direction.of(degrees) }  // Forecasters write north as 360.
}

fn parse_speed(word: Str) -> Speed? { Speed.of(try word.parse_digits(10)) }

fn parse_height(word: Str) -> Height {
  // Metres.read would also take a sign or an exponent.
  is_plain = word.bytes.all(byte => byte.is_digit() or byte == '.')
  if is_plain and Metres.read(word) is some(metres) and Height.of(metres) is some(height) {
    return height
  }

  fail Refusal.value("waves from 0 to 40 m, with at most one decimal")
}

fn parse_visibility(word: Str) -> Visibility {
  if word.parse_digits(10) is some(metres) and Visibility.of(metres) is some(seen) { return seen }
  fail Refusal.value("a visibility from 0 to 100000 m")
}
