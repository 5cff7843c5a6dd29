// Reads a bulletin's words as a mariner would, with none of the code that composes them. The
// coast's points have to be named "0", "1" and so on.
import time

pub type Element = direction | speed | waves | visibility

// A stretch, and an hour since 1970.
pub type Cell = (Int, Int)

// What a bulletin says about one period of one area. The ranges are as it prints them.
pub data Reading {
  cells: List<Cell> = [],
  earlier: List<Cell> = [],  // those of the area's period before this, if there is one
  verbs: Map<Element, Text> = Map(),
  warnings: List<Text> = [],
  direction: Text = "",
  speed: Text = "",
  waves: Text = "",
  visibility: Text = "",
}

pub data Heard { title: Text, from: Int, until: Int, block: List<Text>, readings: List<Reading> }

// Fails the test at any line that it doesn't understand.
pub fn read(text: Str) -> Heard {
  lines = text.trim_suffix("\nOther stretches are as last issued.\n").lines()
  ["Valid", day, date, clock, "until", last_day, last_date, last_clock, "UTC."] =
    lines[1].words().list() else panic("`{lines[1]}` doesn't say when it's valid")
  expect lines[2].is_empty()
  block_end = 3 + (lines[3..].find("") else panic("no empty line follows the block"))
  var heard = Heard {
    title: lines[0],
    from: dated_hour(day, date, clock),
    until: dated_hour(last_day, last_date, last_clock),
    block: lines[3..block_end].map(line => "{line}"),
    readings: [],
  }

  var reading = Reading {}, first = 0, end = 0
  for line in lines[block_end..] {
    if line.words().list() is [from, "to", to] {
      first = number(from)
      end = number(to)
      reading = Reading {}
    } else if not line.is_empty() {
      (label, some(phrases)) = line.cut_text(": ") else panic("`{line}` isn't a period")
      (from, until) = period_hours(label, heard.from)
      reading.update(phrases)
      reading.earlier = replace(edit reading.cells, [])
      for stretch in first..end {
        for hour in from..until { reading.cells.push((stretch, hour)) }
      }

      if not reading.earlier.is_empty() { reading.verbs = verbs(phrases) }
      heard.readings.push(reading)
    }
  }

  heard
}

fn number(word: Str) -> Int { word.to_int() else panic("`{word}` isn't a number") }

// ## Hours

fn day_name(hour: Int) -> Text { time.format_http(Moment.epoch() + 1h * hour)[..3] }

fn dated_hour(day: Str, date: Str, clock: Str) -> Int {
  moment = time.parse("{date}T{clock}:00Z") else panic("`{date} {clock}` isn't a time")
  hour = moment.seconds() / 3600
  expect clock.ends_with(":00") and day == day_name(hour)
  hour
}

// A day's name means today or one of the six days after it, even if that hour is over. After
// "next_", it has to be today's name, and means a week later.
fn named_hour(now: Int, day: Str, of_day: Int) -> Int {
  expect 0 <= of_day < 24
  today = now / 24 * 24 + of_day
  if day == "next_{day_name(today)}" { return today + 7 * 24 }
  for hour in today..today + 7 * 24 by 24 {
    if day_name(hour) == day { return hour }
  }

  panic("`{day}` isn't a day")
}

// Reads a label such as "Thu 18-24" or "Thu 18-Fri 06", which names a second day only if it has
// one.
fn period_hours(label: Str, now: Int) -> (Int, Int) {
  words = label.replace("next ", "next_").replace("-", " ").words().map(word => "{word}")
  from = named_hour(now, words[0], number(words[1]))
  last =
    named_hour(now, words[if words.size == 4 { 2 } else { 0 }], number(words[words.size - 1]) - 1)
  expect words.size == if last / 24 == from / 24 { 3 } else { 4 }
  (from, last + 1)
}

expect period_hours("Thu 18-24", 6) == (18, 24) and period_hours("Thu 18-Fri 06", 6) == (18, 30)
expect period_hours("Thu 00-06", 6) == (0, 6) and period_hours("next Thu 00-06", 6) == (168, 174)
expect period_hours("Thu 06-next Thu 06", 6) == (6, 174)

// ## Phrases

// An element that isn't mentioned stays as it was, but a warning doesn't.
fn Reading.update(edit self, phrases: Str) {
  @warnings = []
  for sentence in phrases.trim_suffix(".").split_text(". ") {
    if sentence.strip_prefix("WARNING: ") is some(name) { @warnings.push(name) }
    if sentence.starts_with("Waves") { @waves = figures(sentence) }
    if sentence.starts_with("Visibility") { @visibility = figures(sentence) }
    if not sentence.starts_with("Wind") { continue }
    if sentence.ends_with("m/s") { @speed = figures(sentence) }
    if sentence.ends_with("calm") { @speed = "0 m/s" }
    points = sentence.replace(",", "").words().filter(word => point_names.has(word))
    if not points.is_empty() { @direction = points.join(" ") }
  }
}

// The word that introduces each element that a later period mentions, apart from a calm's phrases.
fn verbs(phrases: Str) -> Map<Element, Text> {
  var found = Map<Element, Text>()
  for sentence in phrases.trim_suffix(".").split_text(". ") {
    match sentence.words().list() {
      ["Waves", verb, ..] => found[:waves] = verb
      ["Visibility", verb, ..] => found[:visibility] = verb
      ["Wind", "falling" | "rising", ..] => {}
      ["Wind", ..] => for clause in sentence.trim_prefix("Wind ").split_text(", ") {
        found[if clause.ends_with("m/s") { :speed } else { :direction }] = clause.cut(' ').0
      }
      else => {}
    }
  }

  found
}

// The end of a sentence, from its first digit on.
fn figures(sentence: Str) -> Text {
  sentence[(sentence.bytes.find_where(byte => byte.is_digit()) else panic("no figure"))..]
}

const point_names: List<Text> = """
  north north-northeast northeast east-northeast east east-southeast southeast south-southeast
  south south-southwest southwest west-southwest west west-northwest northwest north-northwest
  """.words()
  .map(word => "{word}")

// The ends of a range such as "2 m" or "1.5 to 4 km", with kilometres turned into metres.
pub fn ends(range: Str) -> (F64, F64) {
  values = range.words()
    .filter_map(word => word.to_float())
    .map(value => if range.ends_with("km") { (value * 1000.0).round() } else { value })
  (values[0], values[values.size - 1])
}

pub fn has_direction(points: Str, degrees: Int) -> Bool {
  named = points.words().filter_map(word => point_names.find(word))
  nearest = (F64(degrees) / 22.5).round().to_int() else panic("it's small")
  (nearest - named[0]).floor_mod(16) <= (named[named.size - 1] - named[0]).floor_mod(16)
}
