// Lists the coast, the working values, the warnings, the reminders and the reasons for an
// amendment, for a forecaster to read.
import ./amendment { Reason }
import ./chart { Patch }
import ./coast { Coast }
import ./comparison { Comparison, Verdict }
import ./draft { Draft, Selection }
import ./hours { Hour }
import ./office { Office }
import ./reminder { Reminder }
import ./warning_lines { Overview }
import ./weather { Entry, Wind }

pub fn stretches(coast: Coast) -> Text {
  var text = ""
  for stretch in 0..coast.size() { text.add("{coast.numbered_name(stretch)}\n") }
  text
}

pub fn values(draft: Draft, coast: Coast, selection: Selection) -> Text {
  var text = ""
  for stretch in selection.stretches.first..selection.stretches.end {
    hourly = draft.entries(coast, stretch, selection.span).map(entry => entry_text(entry))
    text.add("{coast.numbered_name(stretch)}\n{timeline(selection.span.from, hourly)}")
  }

  text
}

pub fn warnings(overview: Overview, coast: Coast, now: Hour) -> Text {
  overview.issued.map(outline => outline.line("WARNING", coast, now)).join("")
    + overview.unissued.map(patch => patch.line("UNISSUED", coast, now)).join("")
}

pub fn overwritten(patches: [Patch], coast: Coast, now: Hour) -> Text {
  claim result == patches.map(patch => patch.words("OVERWRITTEN", coast, now)).join("")

  patches.map(patch => patch.line("OVERWRITTEN", coast, now)).join("")
}

pub fn reminders(due: [Reminder]) -> Text {
  // SET's reply is a bare OK only if nothing is due.
  claim result.is_empty() == due.is_empty()

  due.map(reminder => "{reminder_text(reminder)}\n").join("")
}

fn reminder_text(reminder: Reminder) -> Text {
  match reminder {
    :amendment(found) => "{verdict(found)}: CHECK says why"
    :cannot_check(refusal) => refusal.reply()
    :unchecked(names) =>
      "unchecked: {names.join(", ")} may need an amendment, so fill the gap and CHECK"
    :uncovered(names, from) =>
      "uncovered: no bulletin warns of {names.join(", ")} from {hours.text(from)}"
  }
}

pub fn verdict(found: Verdict) -> Text {
  subject = found.stretches_due.with_noun("stretch needs", "stretches need")
  "{subject} an amendment to bulletin {found.number}"
}

pub fn reasons(comparison: Comparison, office: Office) -> Text {
  Comparison { baseline, current, plan } = comparison
  var text = ""
  for stretch, is_needed in plan.is_needed {
    if not is_needed { continue }
    hourly = List.filled_by(current.hours, hour => {
      found =
        amendment.reasons(baseline.values.rows[stretch][hour], current.rows[stretch][hour], office)
      found.map(reason => reason_text(reason)).join(", ")
    })

    text.add("{office.coast.numbered_name(stretch)}\n{timeline(baseline.span.from, hourly)}")
  }

  text
}

// Hours in a row that have the same text share a line, and those that have none are left out.
fn timeline(start: Hour, hourly: [Text]) -> Text {
  var text = "", from = start
  for run in hourly.chunks_by(words => words) {
    until = from + run.size
    if not run[0].is_empty() {
      text.add("  {hours.text(from)} {hours.text(until)}  {run[0]}\n")
    }

    from = until
  }

  text
}

fn reason_text(reason: Reason) -> Text {
  match reason {
    :gains(warning) => "gains {warning} warning"
    :loses(warning) => "loses {warning} warning"
    :shift(degrees) => "wind shifts {degrees.abs()} degrees"
    :speed(from, to) => "wind {from} -> {to} m/s"
    :waves(from, to) => "waves {from} -> {to} m"
    :visibility(from, to) => "visibility {from} -> {to} m"
  }
}

// This has the form that SET reads, with a dash for what hasn't been entered.
fn entry_text(entry: Entry) -> Text {
  wind = entry.wind.map(value => wind_text(value)) else "-"
  waves = entry.waves.map(height => "{height}") else "-"
  visibility = entry.visibility.map(metres => "{metres}") else "-"
  "wind {wind} waves {waves} vis {visibility}"
}

fn wind_text(wind: Wind) -> Text {
  if wind == weather.calm { "calm" } else { "{wind.direction.zero_pad(3)} {wind.speed}" }
}
