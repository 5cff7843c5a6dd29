// Makes random edits and approvals, and reads each bulletin's words as a mariner would. The reader
// and the model of what needs amending use none of the code that composes them.
import ./coast { Coast, Stretches }
import ./draft { Draft, Selection }
import ./issued { Issued, Request }
import ./refusal { Refusal }
import ./samples
import ./weather { Conditions, Entry, Height, Wind }

const stretch_count = 4
const hour_count = 6

const bergen = Office {
  coast: Coast { points: ["0", "1", "2", "3", "4"] },
  warnings: samples.warnings,
  merge_within: samples.tolerances,
  amend_at: samples.thresholds,
}

// ## The reader

type Element = direction | speed | waves | visibility

// What a bulletin says about one stretch in one hour. The ranges are as it prints them.
data Reading {
  cells: List<(Int, Int)> = [],    // the stretches and hours of its period
  earlier: List<(Int, Int)> = [],  // and those of the area's period before that, if there is one
  verbs: Map<Element, Text> = Map(),
  warnings: List<Text> = [],
  direction: Text = "",
  speed: Text = "",
  waves: Text = "",
  visibility: Text = "",
}

fn number(word: Str) -> Int { word.to_int() else panic("`{word}` isn't a number") }

// Fails the test if the bulletin speaks of a stretch and hour twice.
fn read(text: Str) -> Map<(Int, Int), Reading> {
  var readings = Map<(Int, Int), Reading>(), reading = Reading {}, first = 0, end = 0
  for line in text.lines() {
    if line.words().list() is [from, "to", to] {
      first = number(from)
      end = number(to)
      reading = Reading {}
    } else if line.strip_prefix("  Thu ") is some(period) {
      reading.update(period[7..])
      reading.earlier = replace(edit reading.cells, [])
      for stretch in first..end {
        for hour in number(period[..2])..number(period[3..5]) {
          reading.cells.push((stretch, hour))
        }
      }

      if not reading.earlier.is_empty() { reading.verbs = verbs(period[7..]) }
      for cell in reading.cells {
        expect not readings.has(cell)
        readings[cell] = reading
      }
    }
  }

  readings
}

// An element that isn't mentioned stays as it was, but a warning doesn't.
fn Reading.update(edit self, phrases: Str) {
  @warnings = []
  for sentence in phrases.trim_suffix(".").split_text(". ") {
    if sentence.strip_prefix("WARNING: ") is some(name) { @warnings.push(name) }
    if sentence.starts_with("Waves") { @waves = figures(sentence) }
    if sentence.starts_with("Visibility") { @visibility = figures(sentence) }
    if not sentence.starts_with("Wind") { continue }
    if sentence.ends_with("m/s") { @speed = figures(sentence) }
    if sentence.ends_with("calm") { @speed = "0 m/s" }
    points = sentence.replace(",", "").words().filter(word => point_names.has(word))
    if not points.is_empty() { @direction = points.join(" ") }
  }
}

// The word that introduces each element that a later period mentions, apart from a calm's phrases.
fn verbs(phrases: Str) -> Map<Element, Text> {
  var found = Map<Element, Text>()
  for sentence in phrases.trim_suffix(".").split_text(". ") {
    match sentence.words().list() {
      ["Waves", verb, ..] => found[:waves] = verb
      ["Visibility", verb, ..] => found[:visibility] = verb
      ["Wind", "falling" | "rising", ..] => {}
      ["Wind", ..] => for clause in sentence.trim_prefix("Wind ").split_text(", ") {
        found[if clause.ends_with("m/s") { :speed } else { :direction }] = clause.cut(' ').0
      }
      else => {}
    }
  }

  found
}

// The end of a sentence, from its first digit on.
fn figures(sentence: Str) -> Text {
  sentence[(sentence.bytes.find_where(byte => byte.is_digit()) else panic("no figure"))..]
}

const point_names: List<Text> = """
  north north-northeast northeast east-northeast east east-southeast southeast south-southeast
  south south-southwest southwest west-southwest west west-northwest northwest north-northwest
  """.words()
  .map(word => "{word}")

// `range` is such as "2 m" or "1.5 to 4 km".
fn is_within(value: F64, range: Str) -> Bool {
  ends = range.words().filter_map(word => word.to_float())
  scaled = if range.ends_with("km") { value / 1000.0 } else { value }
  ends[0] <= scaled <= ends[ends.size - 1]
}

fn has_direction(points: Str, degrees: Int) -> Bool {
  ends = points.words().filter_map(word => point_names.find(word))
  nearest = (F64(degrees) / 22.5).round().to_int() else panic("it's small")
  (nearest - ends[0]).floor_mod(16) <= (ends[ends.size - 1] - ends[0]).floor_mod(16)
}

// ## The model

fn warnings_for(sea: Conditions) -> List<Text> {
  var names = List<Text>()
  if sea.wind.speed >= 15 { names.push("gale") }
  if sea.wind.speed >= 25 { names.push("storm") }
  if sea.waves >= 7 { names.push("high seas") }
  if sea.visibility <= 200 { names.push("dense fog") }
  names
}

fn needs_amending(a: Conditions, b: Conditions) -> Bool {
  is_shifted = F64(a.wind.direction - b.wind.direction).to_radians().cos() < 44.5.to_radians().cos()
  (is_shifted and a.wind.speed * b.wind.speed > 0 and max(a.wind.speed, b.wind.speed) >= 6)
    or (a.wind.speed - b.wind.speed).abs() >= 5
    or (a.waves - b.waves).abs() >= 1.5
    or [1000, 4000].any(step => (a.visibility > step) != (b.visibility > step))
    or warnings_for(a) != warnings_for(b)
}

fn expect_true_of(reading: Reading, sea: Conditions) {
  expect reading.warnings == warnings_for(sea)
  expect is_within(F64(sea.wind.speed), reading.speed)
  expect is_within(F64(sea.waves.units) / 10.0, reading.waves)
  expect is_within(F64(sea.visibility), reading.visibility)
  expect sea.wind.speed == 0 or has_direction(reading.direction, sea.wind.direction)
}

// Positive for a rise or a veer, negative for a fall or a back, and 0 for neither.
fn movement(element: Element, from: Conditions, to: Conditions) -> Int {
  match element {
    :direction => match (to.wind.direction - from.wind.direction).floor_mod(360) {
      0 | 180 => 0
      1..=179 => 1
      else => -1
    }
    :speed => to.wind.speed - from.wind.speed
    :waves => to.waves.units - from.waves.units
    :visibility => to.visibility - from.visibility
  }
}

// Compares every earlier value with every later one, and never looks at a range.
fn true_verb(element: Element, earlier: [Conditions], later: [Conditions]) -> Text {
  (up, down) = match element {
    :direction => ("veering", "backing")
    :speed => ("increasing", "decreasing")
    :waves => ("building", "subsiding")
    :visibility => ("improving", "deteriorating")
  }

  movements = earlier.flat_map(from => later.map(to => movement(element, from, to)))
  if movements.all(by => by > 0) { return up }
  if movements.all(by => by < 0) { down } else { "becoming" }
}

fn expect_true_trends(reading: Reading, values: Map<(Int, Int), Conditions>) {
  earlier = reading.earlier.map(cell => values[cell])
  later = reading.cells.map(cell => values[cell])
  for element, verb in reading.verbs { expect verb == true_verb(element, earlier, later) }
}

// ## The steps

// The values crowd around north and around the thresholds.
const directions = [350, 0, 10, 20, 35, 335, 170, 190]
const speeds = [14, 15, 13, 17, 0, 2, 6, 25]
const heights: List<Height> = [6.9, 7, 6.5, 7.4, 5.4, 5.5, 0, 2]
const visibilities = [201, 200, 150, 1000, 1001, 4000, 4001, 30_000]

type Choice = Int where 0 <= it < 8
type Stretch = Int where 0 <= it < stretch_count
type Column = Int where 0 <= it < hour_count
type Change = wind(Choice, Choice) | waves(Choice) | visibility(Choice)
data Edit { stretches: (Stretch, Stretch), hours: (Column, Column), change: Change }

// Most rounds end in an amendment, so that small edits have time to add up.
data Round { edits: List<Edit>, is_later: Bool, ending: Choice }

fn entry_for(change: Change) -> Entry {
  match change {
    :wind(direction, speed) => Entry {
      wind: Wind {
        direction: if speeds[speed] == 0 { 0 } else { directions[direction] },
        speed: speeds[speed],
      },
    }
    :waves(choice) => Entry { waves: heights[choice] }
    :visibility(choice) => Entry { visibility: visibilities[choice] }
  }
}

// `current` and `published` are the model's.
type World {
  draft: Draft = Draft.new(),
  issued: Issued = Issued.new(),
  now: Int = 0,
  current: Map<(Int, Int), Conditions> = Map(),
  published: Map<(Int, Int), Conditions> = Map(),
}

fn World.set(edit self, stretches: Stretches, span: Span, entry: Entry) {
  if span.until <= @now { return }
  _ = @draft.set(bergen.coast, Selection { stretches, span }, entry, @now)
  for stretch in stretches.first..stretches.end {
    for hour in span.from..span.until {
      edit sea = @current.get_or_insert((stretch, hour), samples.sea(0, 0))
      sea = Conditions {
        wind: entry.wind else sea.wind,
        waves: entry.waves else sea.waves,
        visibility: entry.visibility else sea.visibility,
      }
    }
  }
}

fn World.is_due(self, stretch: Int) -> Bool {
  @current.any(
    (cell, sea) => cell.0 == stretch and cell.1 >= @now and needs_amending(@published[cell], sea)
  )
}

fn World.issue(edit self, is_full: Bool) {
  request: Request = if is_full { :full(hour_count) } else { :amendment }
  due = @current.keys().filter(((stretch, hour)) => hour >= @now and (is_full or @is_due(stretch)))
  if due.is_empty() {
    expect @issued.proof(request, @draft, bergen, @now) fails Refusal.unneeded
    return
  }

  proof = @issued.proof(request, @draft, bergen, @now)
  _ = @issued.approve(proof, @draft, bergen, "ann", Moment.epoch() + 1h * @now)
  readings = read(proof.text)
  expect readings.keys().sorted() == due.sorted()
  for cell, reading in readings {
    expect_true_of(reading, @current[cell])
    expect_true_trends(reading, @current)
    @published[cell] = @current[cell]
  }

  // Later edits have to be measured from what was published.
  for stretch, row in @issued.compare(@draft, bergen, @now).baseline.values.rows {
    for column, sea in row { expect sea == @published[(stretch, @now + column)] }
  }
}

test "each bulletin speaks once of just what's due, and is true of every value" (
  rounds: List<Round>,
) {
  var world = World {}
  world.set(
    Stretches { first: 0, end: stretch_count },
    Span { from: 0, until: hour_count },
    Entry { wind: Wind { direction: 350, speed: 14 }, waves: 6.9, visibility: 201 },
  )
  world.issue(is_full: true)

  for round in rounds {
    if round.is_later and world.now + 1 < hour_count { world.now += 1 }
    for step in round.edits {
      (a, b) = step.stretches
      (from, to) = step.hours
      world.set(
        Stretches { first: min(a, b), end: max(a, b) + 1 },
        Span { from: min(from, to), until: max(from, to) + 1 },
        entry_for(step.change),
      )
    }

    world.issue(is_full: round.ending == 5)
  }
}
