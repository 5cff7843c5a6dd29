// Puts a period's conditions into stock phrases.
import ./compass { Arc, Direction }
import ./summary { Range, Summary }
import ./warning { Warning }
import ./weather { Height, Speed, Visibility, VisibilityClass }

// A trend is named exactly when it holds between every earlier value and every later one. If the
// two ranges share even one value, it's mixed.
table Trend | direction: Str | speed: Str   | waves: Str  | visibility: Str {
  up        | "veering"      | "increasing" | "building"  | "improving"
  down      | "backing"      | "decreasing" | "subsiding" | "deteriorating"
  mixed     | "becoming"     | "becoming"   | "becoming"  | "becoming"
}

fn trend<T: Ordered + Copy>(before: Range<T>, after: Range<T>) -> Trend {
  // **Trends.** It's up exactly when all the values rise, and down exactly when they all fall.
  claim (result is :up) == every from: T, to: T {
    if before.has(from) and after.has(to) { to > from }
  }

  claim (result is :down) == every from: T, to: T {
    if before.has(from) and after.has(to) { to < from }
  }

  if after.low > before.high { :up } else if after.high < before.low { :down } else { :mixed }
}

// Half a turn has no short way round, so it's neither a veer nor a back.
fn turn(before: Arc, after: Arc) -> Trend {
  // **Turns.** It's up exactly when all the shifts veer, and down exactly when they all back.
  claim (result is :up) == every from: Direction, to: Direction {
    if before.has(from) and after.has(to) { 0 < compass.shift(from, to) < 180 }
  }

  claim (result is :down) == every from: Direction, to: Direction {
    if before.has(from) and after.has(to) { compass.shift(from, to) < 0 }
  }

  offset = compass.shift(before.first, after.first)
  least = offset - before.width
  most = offset + after.width

  // A bound that reaches half a turn means that the arcs have two opposite directions.
  spec opposite_before = (before.first + 180) % 360
  prove if most >= 180 {
    after.has(opposite_before) and compass.shift(before.first, opposite_before) == 180
  }

  spec opposite_after = (after.first + 180) % 360
  prove if least <= -180 {
    before.has(opposite_after) and compass.shift(opposite_after, after.first) == 180
  }

  if least > 0 and most < 180 { :up } else if most < 0 and least > -180 { :down } else { :mixed }
}

// Warnings come first, and are repeated for as long as they hold.
pub fn describe(before: Summary?, summary: Summary, warnings: [Warning]) -> Text {
  claim result == warning_words(summary, warnings) + weather_words(before, summary)

  var text = ""
  for warning in warnings {
    if summary.has_warning(warning) { text.add("WARNING: {warning.name}. ") }
  }

  text + weather_words(before, summary)
}

// Each warning that the period reaches, and no other.
pub spec fn warning_words(summary: Summary, warnings: [Warning]) -> [u8] {
  warnings.flat_map(warning => if summary.has_warning(warning) { notice(warning.name) } else { "" })
}

pub spec fn notice(name: [u8]) -> [u8] { "WARNING: " + name + ". " }

// An area's first period gives every element, and a later one gives those that differ from the
// period before.
pub fn weather_words(before: Summary?, summary: Summary) -> Text {
  sentences = if before is some(earlier) { changes(earlier, summary) } else { opening(summary) }
  sentences.join(" ")
}

fn opening(summary: Summary) -> List<Text> {
  [
    if is_calm(summary) { "Wind calm." } else { "Wind {wind_words(summary)}." },
    "Waves {waves_words(summary.waves)}.",
    "Visibility {visibility_words(summary.visibility)}.",
  ]
}

fn changes(before: Summary, after: Summary) -> List<Text> {
  var sentences = List<Text>()
  if wind_change(before, after) is some(change) { sentences.push("Wind {change}.") }
  if after.waves != before.waves {
    sentences.push("Waves {trend(before.waves, after.waves).waves} {waves_words(after.waves)}.")
  }

  if after.visibility != before.visibility {
    verb = trend(before.visibility, after.visibility).visibility
    sentences.push("Visibility {verb} {visibility_words(after.visibility)}.")
  }

  if sentences.is_empty() { ["Little change."] } else { sentences }
}

fn wind_change(before: Summary, after: Summary) -> Text? {
  match (is_calm(before), is_calm(after)) {
    (true, true) => return none
    (false, true) => return "falling calm"
    (true, false) => return "rising {wind_words(after)}"
    (false, false) => {}
  }

  var parts = List<Text>()
  direction = direction_words(after.direction)
  if direction != direction_words(before.direction) {
    parts.push("{turn(before.direction, after.direction).direction} {direction}")
  }

  if after.speed != before.speed {
    parts.push("{trend(before.speed, after.speed).speed} {speed_words(after.speed)}")
  }

  if parts.is_empty() { none } else { parts.join(", ") }
}

fn is_calm(summary: Summary) -> Bool { summary.speed.high == 0 }

fn wind_words(summary: Summary) -> Text {
  "{direction_words(summary.direction)} {speed_words(summary.speed)}"
}

// A range of directions is read clockwise.
fn direction_words(arc: Arc) -> Text {
  range_words(compass.nearest_point(arc.first).words, compass.nearest_point(arc.last()).words)
}

fn speed_words(speed: Range<Speed>) -> Text { range_words("{speed.low}", "{speed.high}") + " m/s" }

fn waves_words(waves: Range<Height>) -> Text {
  range_words(metres(waves.low), metres(waves.high)) + " m"
}

fn metres(height: Height) -> Text { height.text().without_trailing_zeros() }

fn visibility_words(visibility: Range<Visibility>) -> Text {
  Range { low, high } = visibility
  class = weather.class_of(low)
  if class is :very_poor { return "{class.words}, {range_words("{low}", "{high}")} m" }
  "{class.words}, {range_words(kilometres(low), kilometres(high))} km"
}

type Kilometres = Decimal(3)

fn kilometres(visibility: Visibility) -> Text {
  Kilometres.units(visibility).text().without_trailing_zeros()
}

fn range_words(low: Str, high: Str) -> Text {
  if low == high { low } else { "{low} to {high}" }
}
