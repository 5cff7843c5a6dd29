// The working values, which all forecasters share.
import server/store
import ./coast { Coast, StretchKey, Stretches }
import ./grid { Grid }
import ./hours { Hour, Span }
import ./refusal { Refusal }
import ./weather { Conditions, Entry }

pub data Selection { stretches: Stretches, span: Span }

// Returns the part of the selection that isn't over yet.
pub fn Selection.remaining(self, now: Hour) -> Selection {
  Selection { stretches: @stretches, span: span_ahead(max(@span.from, now), @span.until, now) }
}

pub fn span_ahead(from: Hour, until: Hour, now: Hour) -> Span {
  if until <= from { fail Refusal.past }
  if until > now + hours.max_hours_ahead { fail Refusal.far }
  Span { from, until }
}

data Timeline { entries: Map<Hour, Entry> = Map() }

pub type Draft { timelines: store.Table<StretchKey, Timeline> = store.Table() }

pub Draft is store.Tables

pub fn Draft.new() -> Draft { Draft {} }

// Returns the hours that were set, which leave out any that have passed since they were selected.
pub fn Draft.set(
  edit self,
  coast: Coast,
  selection: Selection,
  change: Entry,
  now: Hour,
) -> Selection {
  target = selection.remaining(now)
  for stretch in target.stretches.first..target.stretches.end {
    var timeline = @timelines.get(coast.key(stretch)) else Timeline {}
    timeline.entries.retain((hour, _) => hour >= now)
    for hour in target.span.from..target.span.until {
      timeline.entries.get_or_insert(hour, Entry {}).overlay(change)
    }

    @timelines.put(coast.key(stretch), timeline)
  }

  target
}

// Returns one entry for each hour of the span.
pub fn Draft.entries(self, coast: Coast, stretch: Size, span: Span) -> List<Entry> {
  timeline = @timelines.get(coast.key(stretch)) else Timeline {}
  List.filled_by(span.until - span.from, i => timeline.entries.get(span.from + i) else Entry {})
}

// Fails at the first gap, since nothing is ever assumed in place of a forecaster's value.
pub fn Draft.grid(self, coast: Coast, span: Span) -> Grid {
  claim if succeeds {
    result.rows.size == coast.size() and result.hours == span.until - span.from
  }

  var rows = List<List<Conditions>>()
  for stretch in 0..coast.size() {
    var row = List<Conditions>()
    for column, entry in @entries(coast, stretch, span) {
      conditions = entry.conditions()
        else fail Refusal.gap(coast.label(stretch), span.from + column, entry.missing())
      row.push(conditions)
    }

    rows.push(row)
  }

  Grid { hours: span.until - span.from, rows }
}
