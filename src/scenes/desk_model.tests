// Plays random steps at the console, and compares its replies with a model of what has been issued.
import json
import server/scenarios
import ../office { Config }
import ../warning_model { Mark, Model }
import ./harness {
  Kind, early, issue, latest_block, outdated, restart_with, run, sample_config, sample_with_gale_at,
  send, set, set_clock, too_short, uncovered, warnings, with_breeze,
}

with scenarios

// Hours count from the one that the server starts in.
type Offset = Int where 0 <= it < 8
type ShortOffset = Int where 0 <= it < 4
type Wind = breeze | gale | storm
type Sea = moderate | high

type Step =
  | enter(is_second: Bool, from: Offset, length: ShortOffset, wind: Wind?, sea: Sea?)
  | fill_in(wind: Wind?, sea: Sea?)  // overlaps every earlier edit
  | issue_full(length: Offset)
  | amend
  | set_clock(ShortOffset)
  | change_warnings

type Steps = List<Step> where it.size <= 20

// Any two of these differ by enough to need an amendment.
data Values { wind: Wind = :breeze, sea: Sea = :moderate }

// `from` is the first hour of the latest bulletin, and the rest is the full one's.
data Latest { number: Int, from: Int, until: Int, has_lower_gale: Bool }

// The maps' keys are a stretch, which is 1 or 2, and an hour.
type Desk {
  now: Int = 0,
  has_lower_gale: Bool = false,
  count: Int = 0,
  latest: Latest? = none,
  entered: Map<(Int, Int), Values> = Map(),
  told: Map<(Int, Int), Values> = Map(),
}

fn hour_text(offset: Int) -> Text { "2027-01-07T{(6 + offset).zero_pad(2)}" }

// Returns the stretches that need an amendment, or none if there's no bulletin to amend.
fn Desk.due(self) -> List<Int>? {
  latest = try @latest
  if latest.has_lower_gale != @has_lower_gale { return none }
  if not latest.from <= @now < latest.until { return none }
  hours = List.filled_by(latest.until - @now, at => @now + at)
  [1, 2].filter(stretch => hours.any(hour => {
    (@entered.get((stretch, hour)) else Values {}) != (@told.get((stretch, hour)) else Values {})
  }))
}

fn Desk.reminder(self, hours: [Int], names: [Str]) -> List<Text> {
  var lines = List<Text>()
  if @latest is some(latest) and @now < latest.until {
    if latest.has_lower_gale != @has_lower_gale { return ["  {outdated}"] }
    if @now < latest.from { return ["  {early}"] }
    if @due() is some(due) and not due.is_empty() {
      subject = if due.size == 1 { "1 stretch needs" } else { "2 stretches need" }
      lines.push("  {subject} an amendment to bulletin {latest.number}: CHECK says why")
    }
  }

  if not names.is_empty()
      and hours.first_where(hour => hour >= (@latest?.until else 0)) is some(first) {
    lines.push(uncovered(names.join(", "), hour_text(first)))
  }

  lines
}

fn Desk.enter(edit self, stretch: Int, hours: [Int], wind: Wind?, sea: Sea?) {
  before = @reached()
  for hour in hours {
    edit values = @entered.get_or_insert((stretch, hour), Values {})
    values = Values { wind: wind else values.wind, sea: sea else values.sea }
  }

  var words = "vis 20000", names = List<Str>()
  if wind is some(force) { words.add(" wind sw {[8, 15, 25][Int(force)]}") }
  if sea is some(state) { words.add(" waves {[2, 7][Int(state)]}") }
  if wind is some(:gale | :storm) { names.push("gale") }
  if wind is some(:storm) { names.push("storm") }
  if sea is some(:high) { names.push("high seas") }

  run("ann", ["SELECT {stretch} {hour_text(hours[0])} {hour_text(hours[0] + hours.size)}"])
  overwritten = @model().overwritten(@in_force() else Set(), before, @reached())
  expect set(words) == @reminder(hours, names) + overwritten.map(line => "  {line}")
}

fn Desk.model(self) -> Model {
  sample = json.try_decode<Config>(sample_config) else panic("the sample is valid")
  Model {
    names: ["gale", "storm", "high seas"],
    points: sample.coast.points.map(point => "{point}"),
    now: first_hour + @now,
  }
}

const first_hour = 20_825 * 24 + 6  // 06:00 on 7 January 2027

// The warnings that the values reach, from now up to `until`.
fn Desk.marks(self, forecast: Map<(Int, Int), Values>, until: Int) -> Set<Mark> {
  var marks = Set<Mark>()
  for (number, offset), values in forecast {
    if not @now <= offset < until { continue }
    (stretch, hour) = (number - 1, first_hour + offset)
    if values.wind is :gale | :storm { marks.add(Mark { name: "gale", stretch, hour }) }
    if values.wind is :storm { marks.add(Mark { name: "storm", stretch, hour }) }
    if values.sea is :high { marks.add(Mark { name: "high seas", stretch, hour }) }
  }

  marks
}

fn Desk.reached(self) -> Set<Mark> { @marks(@entered, @now + 168) }

// Returns none if what was issued can't be compared with.
fn Desk.in_force(self) -> Set<Mark>? {
  latest = @latest else return Set()
  if @now < latest.until and @due() is none { none } else { @marks(@told, latest.until) }
}

fn Desk.warnings_reply(self) -> List<Text> {
  in_force = @in_force()
    else return ["ERR {if @latest?.has_lower_gale == @has_lower_gale { early } else { outdated }}"]

  lines = @model().overview(in_force, @reached()).map(line => "  {line}")
  has_ended = (@latest?.until else 0) <= @now
  lines
    + [if has_ended { "OK no bulletin is in force" } else { "OK warnings at bulletin {@count}" }]
}

fn Desk.issue(edit self, kind: Kind, until: Int) {
  @count += 1
  issue(kind, @count)
  expect latest_block() == @model().block(@in_force(), @marks(@entered, until))
  @told = @entered
}

fn Desk.issue_full(edit self, until: Int) {
  if @latest is some(latest) and latest.from <= @now < latest.until and until < latest.until {
    expect send("ann", "PROOF {hour_text(until)}")
      == too_short(latest.number, hour_text(latest.until))
    return
  }

  @issue(:full(hour_text(until)), until)
  @latest = Latest { number: @count, from: @now, until, has_lower_gale: @has_lower_gale }
}

fn Desk.amend(edit self) {
  if @due() is none | some([]) {
    expect send("ann", "PROOF").starts_with("ERR")
    return
  }

  latest = @latest else panic("a stretch is due")
  @issue(:amendment, latest.until)
  @latest = Latest { ..latest, from: @now }
}

test "whatever has been issued, and wherever the clock goes, the desk replies as it should" (
  steps: Steps,
) {
  with_breeze(() => {
    var desk = Desk {}
    for step in steps {
      match step {
        :enter(is_second, from, length, wind, sea) => {
          hours = List.filled_by(length + 1, at => desk.now + from + at)
          desk.enter(if is_second { 2 } else { 1 }, hours, wind, sea)
        }
        :fill_in(wind, sea) => for stretch in [1, 2] {
          hours = List.filled_by(15 - desk.now, at => desk.now + at)
          desk.enter(stretch, hours, wind, sea)
        }
        :issue_full(length) => desk.issue_full(desk.now + length + 1)
        :amend => desk.amend()
        :set_clock(hour) => {
          desk.now = hour
          set_clock("{hour_text(desk.now)}:10:00Z")
        }
        :change_warnings => {
          desk.has_lower_gale = not desk.has_lower_gale
          restart_with(sample_with_gale_at(if desk.has_lower_gale { 14 } else { 15 }))
        }
      }

      expect warnings() == desk.warnings_reply()
    }
  })
}
