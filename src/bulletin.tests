// Makes random edits and approvals, and compares each bulletin's words with a model, which uses
// none of the code that composes them.
import ./coast { Coast, Stretches }
import ./draft { Draft, Selection }
import ./issued { Issued, Request }
import ./reader { Cell, Element, Reading, has_direction, is_within }
import ./refusal { Refusal }
import ./samples
import ./weather { Conditions, Entry, Height, Wind }

const stretch_count = 4
const slot_count = 6

const bergen = Office {
  coast: Coast { points: ["0", "1", "2", "3", "4"] },
  warnings: samples.warnings,
  merge_within: samples.tolerances,
  amend_at: samples.thresholds,
}

// ## The model

fn warnings_for(sea: Conditions) -> List<Text> {
  var names = List<Text>()
  if sea.wind.speed >= 15 { names.push("gale") }
  if sea.wind.speed >= 25 { names.push("storm") }
  if sea.waves >= 7 { names.push("high seas") }
  if sea.visibility <= 200 { names.push("dense fog") }
  names
}

fn needs_amending(a: Conditions, b: Conditions) -> Bool {
  is_shifted = F64(a.wind.direction - b.wind.direction).to_radians().cos() < 44.5.to_radians().cos()
  (is_shifted and a.wind.speed * b.wind.speed > 0 and max(a.wind.speed, b.wind.speed) >= 6)
    or (a.wind.speed - b.wind.speed).abs() >= 5
    or (a.waves - b.waves).abs() >= 1.5
    or [1000, 4000].any(step => (a.visibility > step) != (b.visibility > step))
    or warnings_for(a) != warnings_for(b)
}

fn expect_true_of(reading: Reading, sea: Conditions) {
  expect reading.warnings == warnings_for(sea)
  expect is_within(F64(sea.wind.speed), reading.speed)
  expect is_within(F64(sea.waves.units) / 10.0, reading.waves)
  expect is_within(F64(sea.visibility), reading.visibility)
  expect sea.wind.speed == 0 or has_direction(reading.direction, sea.wind.direction)
}

// Positive for a rise or a veer, negative for a fall or a back, and 0 for neither.
fn movement(element: Element, from: Conditions, to: Conditions) -> Int {
  match element {
    :direction => match (to.wind.direction - from.wind.direction).floor_mod(360) {
      0 | 180 => 0
      1..=179 => 1
      else => -1
    }
    :speed => to.wind.speed - from.wind.speed
    :waves => to.waves.units - from.waves.units
    :visibility => to.visibility - from.visibility
  }
}

// Compares every earlier value with every later one, and never looks at a range.
fn true_verb(element: Element, earlier: [Conditions], later: [Conditions]) -> Text {
  (up, down) = match element {
    :direction => ("veering", "backing")
    :speed => ("increasing", "decreasing")
    :waves => ("building", "subsiding")
    :visibility => ("improving", "deteriorating")
  }

  movements = earlier.flat_map(from => later.map(to => movement(element, from, to)))
  if movements.all(by => by > 0) { return up }
  if movements.all(by => by < 0) { down } else { "becoming" }
}

fn distinct_values(cells: [Cell], values: Map<Cell, Conditions>) -> List<Conditions> {
  var found = List<Conditions>()
  for cell in cells { found.push_unique(values[cell]) }
  found
}

fn expect_true_period(reading: Reading, values: Map<Cell, Conditions>) {
  earlier = distinct_values(reading.earlier, values)
  later = distinct_values(reading.cells, values)
  for sea in later { expect_true_of(reading, sea) }
  for element, verb in reading.verbs { expect verb == true_verb(element, earlier, later) }
}

// ## The steps

// The values crowd around north and around the thresholds.
const directions = [350, 0, 10, 20, 35, 335, 170, 190]
const speeds = [14, 15, 13, 17, 0, 2, 6, 25]
const heights: List<Height> = [6.9, 7, 6.5, 7.4, 5.4, 5.5, 0, 2]
const visibilities = [201, 200, 150, 1000, 1001, 4000, 4001, 30_000]

type Choice = Int where 0 <= it < 8
type Stretch = Int where 0 <= it < stretch_count
type Slot = Int where 0 <= it < slot_count
type Change = wind(Choice, Choice) | waves(Choice) | visibility(Choice)
data Edit { stretches: (Stretch, Stretch), slots: (Slot, Slot), change: Change }

// Most rounds end in an amendment, so that small edits have time to add up.
data Round { edits: List<Edit>, is_later: Bool, ending: Choice }

fn entry_for(change: Change) -> Entry {
  match change {
    :wind(direction, speed) => Entry {
      wind: Wind {
        direction: if speeds[speed] == 0 { 0 } else { directions[direction] },
        speed: speeds[speed],
      },
    }
    :waves(choice) => Entry { waves: heights[choice] }
    :visibility(choice) => Entry { visibility: visibilities[choice] }
  }
}

// Edits begin and end between slots, so that they often overlap, even in a forecast for a week.
data Calendar { day: Choice, hour: HourOfDay, lengths: [Choice; slot_count] }
type HourOfDay = Int where 0 <= it < 24

// These are counted from 1970. 20,816 is 29 December 2026, and 21,241 is 27 February 2028.
const first_days = [20_816, 20_818, 21_241, 20_825, 20_826, 20_828, 0, 47_540]
const slot_lengths = [1, 6, 2, 24, 1, 12, 23, 28]

// The hour at which a slot begins.
fn Calendar.start(self, slot: Int) -> Int {
  first_days[@day] * 24 + @hour + @lengths[..slot].sum(choice => slot_lengths[choice])
}

// The last three fields are the model's.
type World {
  calendar: Calendar,
  slot: Int = 0,  // the one that is beginning
  draft: Draft = Draft.new(),
  issued: Issued = Issued.new(),
  current: Map<Cell, Conditions> = Map(),
  published: Map<Cell, Conditions> = Map(),
  titles: List<Text> = [],
}

fn World.now(self) -> Int { @calendar.start(@slot) }
fn World.until(self) -> Int { @calendar.start(slot_count) }

fn World.set(edit self, stretches: Stretches, span: Span, entry: Entry) {
  if span.until <= @now() { return }
  _ = @draft.set(bergen.coast, Selection { stretches, span }, entry, @now())
  for stretch in stretches.first..stretches.end {
    for hour in span.from..span.until {
      edit sea = @current.get_or_insert((stretch, hour), samples.sea(0, 0))
      sea = Conditions {
        wind: entry.wind else sea.wind,
        waves: entry.waves else sea.waves,
        visibility: entry.visibility else sea.visibility,
      }
    }
  }
}

fn World.due_cells(self, is_full: Bool) -> List<Cell> {
  now = @now()
  ahead = @current.keys().filter(cell => cell.1 >= now)
  if is_full { return ahead }
  changed = ahead.filter(cell => needs_amending(@published[cell], @current[cell]))
  stretches = Set.of(changed.map(cell => cell.0))
  ahead.filter(cell => stretches.has(cell.0))
}

fn World.next_title(self, is_full: Bool) -> Text {
  title = "COASTAL FORECAST {@titles.size + 1}"
  if is_full { return title }
  last_full =
    @titles.find_last_where(earlier => not earlier.contains(",")) else panic("one is first")
  "{title}, AMENDING {last_full + 1}"
}

fn World.issue(edit self, is_full: Bool) {
  now = @now()
  request: Request = if is_full { :full(@until()) } else { :amendment }
  due = @due_cells(is_full)
  if due.is_empty() {
    expect @issued.proof(request, @draft, bergen, now) fails Refusal.unneeded
    return
  }

  proof = @issued.proof(request, @draft, bergen, now)
  _ = @issued.approve(proof, @draft, bergen, "ann", Moment.epoch() + 1h * now)
  heard = reader.read(proof.text)
  expect (heard.title, heard.from, heard.until) == (@next_title(is_full), now, @until())
  expect heard.readings.flat_map(reading => reading.cells).sorted() == due.sorted()
  for reading in heard.readings { expect_true_period(reading, @current) }
  for cell in due { @published[cell] = @current[cell] }
  @titles.push(heard.title)

  // Later edits have to be measured from what was published.
  for stretch, row in @issued.compare(@draft, bergen, now).baseline.values.rows {
    for column, sea in row { expect sea == @published[(stretch, now + column)] }
  }
}

fn play(calendar: Calendar, rounds: [Round]) {
  var world = World { calendar }
  world.set(
    Stretches { first: 0, end: stretch_count },
    Span { from: world.now(), until: world.until() },
    Entry { wind: Wind { direction: 350, speed: 14 }, waves: 6.9, visibility: 201 },
  )
  world.issue(is_full: true)

  for round in rounds {
    if round.is_later and world.slot + 1 < slot_count { world.slot += 1 }
    for step in round.edits {
      (a, b) = step.stretches
      (from, to) = step.slots
      world.set(
        Stretches { first: min(a, b), end: max(a, b) + 1 },
        Span { from: calendar.start(min(from, to)), until: calendar.start(max(from, to) + 1) },
        entry_for(step.change),
      )
    }

    world.issue(is_full: round.ending == 5)
  }
}

test "each bulletin speaks once of just what's due, and is true of every value" (
  calendar: Calendar,
  rounds: List<Round>,
) {
  play(calendar, rounds)
}

test "a whole week reads truly, whatever hour it begins at" {
  calendar = Calendar { day: 0, hour: each(0..24), lengths: [7; slot_count] }
  edits: List<Edit> = [
    Edit { stretches: (0, 1), slots: (5, 5), change: :wind(2, 7) },
    Edit { stretches: (1, 2), slots: (1, 2), change: :waves(1) },
  ]
  play(calendar, [Round { edits, is_later: false, ending: each(0, 5) }])
}
