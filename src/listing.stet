// Lists the coast and the working values, for a forecaster to read.
import ./coast { Coast, Stretches }
import ./draft { Draft, Selection }
import ./hours
import ./weather { Entry, Wind }

pub fn stretches(coast: Coast) -> Text {
  var text = ""
  for stretch in 0..coast.size() { text.add("{coast.label(stretch)}\n") }
  text
}

// Hours in a row that have exactly the same values share a line.
pub fn values(draft: Draft, coast: Coast, selection: Selection) -> Text {
  var text = ""
  for stretch in selection.stretches.first..selection.stretches.end {
    text.add("{coast.label(stretch)}\n")
    var from = selection.span.from
    for run in draft.entries(coast, stretch, selection.span).chunks_by(entry => entry) {
      until = from + run.size
      text.add("  {hours.text(from)} {hours.text(until)}  {entry_text(run[0])}\n")
      from = until
    }
  }

  text
}

// This has the form that SET reads, with a dash for what hasn't been entered.
fn entry_text(entry: Entry) -> Text {
  wind = entry.wind.map(value => wind_text(value)) else "-"
  waves = entry.waves.map(height => "{height}") else "-"
  visibility = entry.visibility.map(metres => "{metres}") else "-"
  "wind {wind} waves {waves} vis {visibility}"
}

fn wind_text(wind: Wind) -> Text {
  if wind == weather.calm { "calm" } else { "{wind.direction.zero_pad(3)} {wind.speed}" }
}
