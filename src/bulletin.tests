// Makes random edits and approvals, and compares each bulletin's words with a model, which uses
// none of the code that composes them.
import ./coast { Coast, Name, Stretches }
import ./comparison { compare }
import ./composer { Request }
import ./draft { Draft, Selection }
import ./issued { Issued }
import ./office { AmendmentLimits, Config }
import ./reader { Cell, Element, Reading }
import ./refusal { Refusal }
import ./samples
import ./summary { Tolerances }
import ./warning { Threshold }
import ./warning_model { Mark, Model }
import ./weather { Conditions, Entry, Height, Visibility, Wind }

// ## The model

fn thresholds_for(sea: Conditions, office: Office) -> List<Threshold> {
  office.thresholds.filter(threshold => match threshold.at {
    :wind(speed) => not (sea.wind.speed < speed)
    :waves(height) => not (sea.waves < height)
    :visibility(metres) => not (sea.visibility > metres)
  })
}

fn names_in(office: Office) -> List<Text> {
  Set.of(office.thresholds.map(threshold => "{threshold.name}")).keys()
}

fn warnings_for(sea: Conditions, office: Office) -> List<Text> {
  reached = thresholds_for(sea, office)
  names_in(office).filter(name => reached.any(threshold => threshold.name == name))
}

// The angle between two winds, by trigonometry.
fn angle(a: Conditions, b: Conditions) -> Int {
  radians = F64(a.wind.direction - b.wind.direction).to_radians().cos().acos()
  radians.to_degrees().round().to_int() else panic("it's small")
}

fn needs_amending(a: Conditions, b: Conditions, office: Office) -> Bool {
  limit = office.amend_at
  (angle(a, b) >= limit.direction
      and a.wind.speed * b.wind.speed > 0
      and max(a.wind.speed, b.wind.speed) >= limit.direction_from_speed)
    or (a.wind.speed - b.wind.speed).abs() >= limit.speed
    or (a.waves - b.waves).abs() >= limit.waves
    or limit.visibility_steps.any(step => (a.visibility > step) != (b.visibility > step))
    or warnings_for(a, office) != warnings_for(b, office)
}

fn is_match(a: Conditions, b: Conditions, office: Office) -> Bool {
  limit = office.merge_within
  angle(a, b) <= limit.direction
    and (a.wind.speed - b.wind.speed).abs() <= limit.speed
    and (a.wind.speed == 0) == (b.wind.speed == 0)
    and (a.waves - b.waves).abs() <= limit.waves
    and [1000, 4000, 10_000].all(step => (a.visibility > step) == (b.visibility > step))
    and thresholds_for(a, office) == thresholds_for(b, office)
}

fn all_match(seas: [Conditions], office: Office) -> Bool {
  seas.all(a => seas.all(b => is_match(a, b, office)))
}

fn extremes(values: [F64]) -> (F64, F64) {
  (
    values.min_by(value => value) else panic("none"),
    values.max_by(value => value) else panic("none"),
  )
}

// Each range has to reach from the least of the values to the greatest, and no further.
fn expect_true_of(reading: Reading, seas: [Conditions], office: Office) {
  expect reader.ends(reading.speed) == extremes(seas.map(sea => F64(sea.wind.speed)))
  expect reader.ends(reading.waves) == extremes(seas.map(sea => F64(sea.waves.units) / 10.0))
  expect reader.ends(reading.visibility) == extremes(seas.map(sea => F64(sea.visibility)))
  for sea in seas {
    expect reading.warnings == warnings_for(sea, office)
    if sea.wind.speed == 0 { continue }
    expect reader.has_direction(reading.direction, sea.wind.direction)
  }

  if seas[0].wind.speed == 0 { return }
  for point in reading.direction.words() {
    expect seas.any(sea => reader.has_direction(point, sea.wind.direction))
  }
}

// Positive for a rise or a veer, negative for a fall or a back, and 0 for neither.
fn movement(element: Element, from: Conditions, to: Conditions) -> Int {
  match element {
    :direction => match (to.wind.direction - from.wind.direction).floor_mod(360) {
      0 | 180 => 0
      1..=179 => 1
      else => -1
    }
    :speed => to.wind.speed - from.wind.speed
    :waves => to.waves.units - from.waves.units
    :visibility => to.visibility - from.visibility
  }
}

// Compares every earlier value with every later one, and never looks at a range.
fn true_verb(element: Element, earlier: [Conditions], later: [Conditions]) -> Text {
  (up, down) = match element {
    :direction => ("veering", "backing")
    :speed => ("increasing", "decreasing")
    :waves => ("building", "subsiding")
    :visibility => ("improving", "deteriorating")
  }

  movements = earlier.flat_map(from => later.map(to => movement(element, from, to)))
  if movements.all(by => by > 0) { return up }
  if movements.all(by => by < 0) { down } else { "becoming" }
}

// ## The steps

// The values crowd around north and around the thresholds.
const directions = [350, 0, 10, 20, 35, 335, 170, 190]
const speeds = [14, 15, 13, 17, 0, 2, 6, 25]
const heights: List<Height> = [6.9, 7, 6.5, 7.4, 5.4, 5.5, 0, 2]
const visibilities = [201, 200, 150, 1000, 1001, 4000, 4001, 30_000]

type Choice = Int where 0 <= it < 8
const slot_count = 6
type Slot = Int where 0 <= it < slot_count
type Change = wind(Choice, Choice) | waves(Choice) | visibility(Choice)
data Edit { stretches: (Choice, Choice), slots: (Slot, Slot), change: Change }

// Most rounds end in an amendment, so that small edits have time to add up.
data Round { edits: List<Edit>, is_later: Bool, ending: Choice }

fn entry_for(change: Change) -> Entry {
  match change {
    :wind(direction, speed) => Entry {
      wind: Wind {
        direction: if speeds[speed] == 0 { 0 } else { directions[direction] },
        speed: speeds[speed],
      },
    }
    :waves(choice) => Entry { waves: heights[choice] }
    :visibility(choice) => Entry { visibility: visibilities[choice] }
  }
}

// An office's limits are drawn from the same values, and from the distances between them.
type Limit = wind(Choice) | waves(Choice) | visibility(Choice)
data Settings { stretches: Choice, thresholds: Limits, merge: [Choice; 3], amend: [Choice; 5] }
type Limits = List<(Alarm, Limit)> where it.size <= 4
type Alarm = Int where 0 <= it < 4  // There are few names, so limits often share one.

const tolerated_heights: List<Height> = [0.5, 0, 0.1, 0.4, 0.9, 1.5, 7, 40]
const amended_heights: List<Height> = [1.5, 0.1, 0.4, 0.5, 1, 1.6, 5, 40]

fn numbered_coast(stretches: Size) -> Coast {
  Coast { points: List.filled_by(stretches + 1, point => Name("{point}")) }
}

fn Settings.config(self) -> Config {
  Config {
    coast: numbered_coast(@stretches + 1),
    thresholds: @thresholds.map(((alarm, limit)) => Threshold {
      name: "alarm {alarm}",
      at: match limit {
        :wind(choice) => :wind(speeds[choice])
        :waves(choice) => :waves(heights[choice])
        :visibility(choice) => :visibility(visibilities[choice])
      },
    }),
    merge_within: Tolerances {
      direction: [30, 0, 10, 15, 20, 45, 60, 90][@merge[0]],
      speed: [3, 0, 1, 2, 4, 8, 12, 99][@merge[1]],
      waves: tolerated_heights[@merge[2]],
    },
    amend_at: AmendmentLimits {
      direction: [45, 1, 10, 20, 30, 60, 160, 180][@amend[0]],
      direction_from_speed: speeds[@amend[1]],
      speed: [5, 1, 2, 3, 4, 11, 14, 99][@amend[2]],
      waves: amended_heights[@amend[3]],
      visibility_steps: visibilities[@amend[4]..].first_items(2).map(step => Visibility(step)),
    },
  }
}

// Edits begin and end between slots, so that they often overlap, even in a forecast for a week.
data Calendar { day: Choice, hour: HourOfDay, lengths: [Choice; slot_count] }
type HourOfDay = Int where 0 <= it < 24

// These are counted from 1970. 20,816 is 29 December 2026, and 21,241 is 27 February 2028.
const first_days = [20_816, 20_818, 21_241, 20_825, 20_826, 20_828, 0, 47_540]
const slot_lengths = [1, 6, 2, 24, 1, 12, 23, 28]

// The hour at which a slot begins.
fn Calendar.start(self, slot: Int) -> Int {
  first_days[@day] * 24 + @hour + @lengths[..slot].sum(choice => slot_lengths[choice])
}

// The last three fields are the model's.
type World {
  office: Office,
  calendar: Calendar,
  slot: Int = 0,  // the one that is beginning
  draft: Draft = Draft.new(),
  issued: Issued = Issued.new(),
  current: Map<Cell, Conditions> = Map(),
  published: Map<Cell, Conditions> = Map(),
  titles: List<Text> = [],
}

fn World.now(self) -> Int { @calendar.start(@slot) }
fn World.until(self) -> Int { @calendar.start(slot_count) }

fn World.set(edit self, stretches: Stretches, span: Span, entry: Entry) {
  if span.until <= @now() { return }
  _ = @draft.set(@office.coast, Selection { stretches, span }, entry, @now())
  for stretch in stretches.first..stretches.end {
    for hour in span.from..span.until {
      edit sea = @current.get_or_insert((stretch, hour), samples.sea(0, 0))
      sea = Conditions {
        wind: entry.wind else sea.wind,
        waves: entry.waves else sea.waves,
        visibility: entry.visibility else sea.visibility,
      }
    }
  }
}

fn World.due_cells(self, is_full: Bool) -> List<Cell> {
  now = @now()
  ahead = @current.keys().filter(cell => cell.1 >= now)
  if is_full { return ahead }
  changed = ahead.filter(cell => needs_amending(@published[cell], @current[cell], @office))
  stretches = Set.of(changed.map(cell => cell.0))
  ahead.filter(cell => stretches.has(cell.0))
}

fn World.next_title(self, is_full: Bool) -> Text {
  title = "COASTAL FORECAST {@titles.size + 1}"
  if is_full { return title }
  last_full =
    @titles.find_last_where(earlier => not earlier.contains(",")) else panic("one is first")
  "{title}, AMENDING {last_full + 1}"
}

fn World.distinct_values(self, cells: [Cell]) -> List<Conditions> {
  var found = List<Conditions>()
  for cell in cells { found.push_unique(@current[cell]) }
  found
}

fn World.expect_true_period(self, reading: Reading) {
  earlier = @distinct_values(reading.earlier)
  later = @distinct_values(reading.cells)
  expect_true_of(reading, later, @office)
  for element, verb in reading.verbs { expect verb == true_verb(element, earlier, later) }

  // Its values match, and its first hour wouldn't have fitted in the period before.
  expect all_match(later, @office)
  first_hour = reading.cells.filter(cell => cell.1 == reading.cells[0].1)
  expect earlier.is_empty() or not all_match(earlier + @distinct_values(first_hour), @office)
}

// An area leaves out the next stretch only if that isn't due, or doesn't match it in some hour.
fn World.expect_areas_joined(self, readings: [Reading], due: [Cell]) {
  now = @now()
  for reading in readings.filter(each => each.earlier.is_empty()) {
    (first, next) = (reading.cells[0].0, reading.cells[reading.cells.size - 1].0 + 1)
    if not due.has((next, now)) { continue }
    columns = List.filled_by(
      @until() - now,
      column => List.filled_by(next + 1 - first, row => (first + row, now + column)),
    )
    expect columns.any(cells => not all_match(@distinct_values(cells), @office))
  }
}

fn World.marks(self, values: Map<Cell, Conditions>) -> Set<Mark> {
  var marks = Set<Mark>()
  for (stretch, hour), sea in values {
    if hour < @now() { continue }
    for name in warnings_for(sea, @office) { marks.add(Mark { name, stretch, hour }) }
  }

  marks
}

fn World.next_block(self) -> List<Text> {
  model = Model {
    names: names_in(@office),
    points: @office.coast.points.map(point => "{point}"),
    now: @now(),
  }

  model.block(@marks(@published), @marks(@current))
}

fn World.issue(edit self, is_full: Bool) {
  now = @now()
  request: Request = if is_full { :full(@until()) } else { :amendment }
  due = @due_cells(is_full)
  if due.is_empty() {
    expect composer.proof(@issued, request, @draft, @office, now) fails Refusal.unneeded
    return
  }

  proof = composer.proof(@issued, request, @draft, @office, now)
  _ = @issued.approve(proof, @draft, @office, "ann", Moment.epoch() + 1h * now)
  heard = reader.read(proof.text)
  expect (heard.title, heard.from, heard.until) == (@next_title(is_full), now, @until())
  expect heard.block == @next_block()
  expect heard.readings.flat_map(reading => reading.cells).sorted() == due.sorted()
  for reading in heard.readings { @expect_true_period(reading) }
  @expect_areas_joined(heard.readings, due)
  for cell in due { @published[cell] = @current[cell] }
  @titles.push(heard.title)

  // Later edits have to be measured from what was published.
  for stretch, row in compare(@issued, @draft, @office, now).baseline.values.rows {
    for column, sea in row { expect sea == @published[(stretch, now + column)] }
  }
}

fn play(office: Office, calendar: Calendar, rounds: [Round]) {
  stretch_count = office.coast.size()
  var world = World { office, calendar }
  world.set(
    Stretches { first: 0, end: stretch_count },
    Span { from: world.now(), until: world.until() },
    Entry { wind: Wind { direction: 350, speed: 14 }, waves: 6.9, visibility: 201 },
  )
  world.issue(is_full: true)

  for round in rounds {
    if round.is_later and world.slot + 1 < slot_count { world.slot += 1 }
    for step in round.edits {
      (a, b) = (step.stretches.0 % stretch_count, step.stretches.1 % stretch_count)
      (from, to) = step.slots
      world.set(
        Stretches { first: min(a, b), end: max(a, b) + 1 },
        Span { from: calendar.start(min(from, to)), until: calendar.start(max(from, to) + 1) },
        entry_for(step.change),
      )
    }

    world.issue(is_full: round.ending == 5)
  }
}

const bergen = Office(Config { ..samples.config, coast: numbered_coast(4) })

test "each bulletin speaks once of just what's due, and is true of every value" (
  calendar: Calendar,
  rounds: List<Round>,
) {
  play(bergen, calendar, rounds)
}

test "each bulletin is true under any coast, warnings, tolerances and thresholds" (
  settings: Settings,
  calendar: Calendar,
  rounds: List<Round>,
) {
  play(Office(settings.config()), calendar, rounds)
}

test "a whole week reads truly, whatever hour it begins at" {
  calendar = Calendar { day: 0, hour: each(0..24), lengths: [7; slot_count] }
  edits: List<Edit> = [
    Edit { stretches: (0, 1), slots: (5, 5), change: :wind(2, 7) },
    Edit { stretches: (1, 2), slots: (1, 2), change: :waves(1) },
  ]
  play(bergen, calendar, [Round { edits, is_later: false, ending: each(0, 5) }])
}
