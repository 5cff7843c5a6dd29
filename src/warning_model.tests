// A slow model of the lines about warnings, which uses none of the code that writes them.
import time

// Stretches count from 0, and hours from 1970.
pub data Mark { name: Text, stretch: Int, hour: Int }

// The warnings' names and the coast's points, both in order, and the current hour.
pub data Model { names: List<Text>, points: List<Text>, now: Int }

fn Model.label(self, first: Int, last: Int) -> Text {
  days = [first, last].map(hour => {
    name = "{time.format_http(Moment.epoch() + 1h * hour)[..3]} "
    if hour / 24 == (@now + 168) / 24 { "next {name}" } else { name }
  })

  last_day = if first / 24 == last / 24 { "" } else { days[1] }
  "{days[0]}{(first % 24).zero_pad(2)}-{last_day}{(last % 24 + 1).zero_pad(2)}"
}

// The marked hours of each stretch.
fn Model.hours(self, name: Str, marks: Set<Mark>) -> List<List<Int>> {
  var found = List.filled(@points.size - 1, List<Int>())
  for mark in marks {
    if mark.name == name { found[mark.stretch].push(mark.hour) }
  }

  found.map(hours => hours.sorted())
}

fn Model.warning_lines(self, marks: Set<Mark>, before: Set<Mark>) -> List<Text> {
  var lines = List<Text>()
  for name in @names {
    var end = 0
    for run in @hours(name, marks).chunks_by(hours => hours.is_empty()) {
      first = end
      end += run.size
      hours = run.flat_map(row => row).sorted()
      if hours.is_empty() { continue }

      (earliest, latest) = (hours[0], hours[hours.size - 1])
      var line = "WARNING: {name}, {@points[first]} to {@points[end]}, {@label(earliest, latest)}"
      if hours.size < run.size * (latest + 1 - earliest) { line.add(", in part") }
      is_new = marks.any(
        mark => mark.name == name and first <= mark.stretch < end and not before.has(mark)
      )
      lines.push(if is_new { "NEW {line}." } else { "{line}." })
    }
  }

  lines
}

fn Model.exact_lines(self, kind: Str, marks: Set<Mark>) -> List<Text> {
  var lines = List<Text>()
  for name in @names {
    var end = 0
    for run in @hours(name, marks).chunks_by(hours => hours) {
      var line = "{kind}: {name}, {@points[end]} to {@points[end + run.size]}"
      end += run.size
      hours = run[0]
      firsts = hours.filter(hour => not hours.has(hour - 1))
      lasts = hours.filter(hour => not hours.has(hour + 1))
      for at, first in firsts { line.add(", {@label(first, lasts[at])}") }
      if not hours.is_empty() { lines.push("{line}.") }
    }
  }

  lines
}

fn Model.cancelled_lines(self, lost: Set<Mark>, kept: Set<Mark>) -> List<Text> {
  var lines = List<Text>()
  for name in @names {
    var end = 0
    for run in @hours(name, lost).chunks_by(hours => hours.is_empty()) {
      first = end
      end += run.size
      hours = run.flat_map(row => row).sorted()
      if hours.is_empty() { continue }

      (earliest, latest) = (hours[0], hours[hours.size - 1])
      if kept.any(
        mark => mark.name == name
          and first <= mark.stretch < end
          and earliest <= mark.hour <= latest
      ) {
        in_run = lost.filter(mark => mark.name == name and first <= mark.stretch < end)
        lines += @exact_lines("CANCELLED", in_run)
      } else {
        places = "{@points[first]} to {@points[end]}"
        lines.push("CANCELLED: {name}, {places}, {@label(earliest, latest)}.")
      }
    }
  }

  lines
}

// `before` is none if it can't be compared.
pub fn Model.block(self, before: Set<Mark>?, after: Set<Mark>) -> List<Text> {
  var lines = @warning_lines(after, before else Set())
  if after.is_empty() { lines.push("No warnings.") }
  match before {
    some(marks) => lines + @cancelled_lines(marks.difference(after), after)
    none => lines + ["This bulletin replaces all earlier warnings."]
  }
}

pub fn Model.overview(self, in_force: Set<Mark>, entered: Set<Mark>) -> List<Text> {
  @warning_lines(in_force, in_force) + @exact_lines("UNISSUED", entered.difference(in_force))
}

// `before` and `after` are what the values reach on either side of a SET.
pub fn Model.overwritten(
  self,
  in_force: Set<Mark>,
  before: Set<Mark>,
  after: Set<Mark>,
) -> List<Text> {
  @exact_lines("OVERWRITTEN", before.difference(in_force).difference(after))
}
