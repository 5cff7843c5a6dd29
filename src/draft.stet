// The working values, which all forecasters share.
import server/store
import ./chart { Chart, Mark }
import ./coast { Coast, StretchKey, Stretches }
import ./grid { Grid }
import ./hours { Hour, Span }
import ./office { Office }
import ./refusal { Refusal }
import ./warning { Warning }
import ./weather { Conditions, Entry }

pub data Selection { stretches: Stretches, span: Span }

// Returns the part of the selection that isn't over yet.
pub fn Selection.remaining(self, now: Hour) -> Selection {
  Selection { stretches: @stretches, span: span_ahead(max(@span.from, now), @span.until, now) }
}

pub fn span_ahead(from: Hour, until: Hour, now: Hour) -> Span {
  if until <= from { fail Refusal.past }
  if until > now + hours.max_hours_ahead { fail Refusal.far }
  Span { from, until }
}

// Values outlive their hour by a week, since the clock that says it's over may be fast.
const past_hours_kept = 168

data Timeline { entries: Map<Hour, Entry> = Map() }

spec fn Timeline.entry(self, hour: Hour) -> Entry { @entries.get(hour) else Entry {} }

// Also drops the hours that are long over.
fn Timeline.set(edit self, span: Span, new_values: Entry, now: Hour) {
  claim every hour: Hour {
    if may_be_ahead(hour, now) {
      if span.from <= hour < span.until {
        @entry(hour).is_overlay((old self).entry(hour), new_values)
      } else {
        @entry(hour) == (old self).entry(hour)
      }
    }
  }

  @entries.retain((hour, _) => hour >= now - past_hours_kept)
  for hour in span.from..span.until { @entries.get_or_insert(hour, Entry {}).overlay(new_values) }
}

pub type Draft { timelines: store.Table<StretchKey, Timeline> = store.Table() }

pub Draft is store.Tables

pub fn Draft.new() -> Draft { Draft {} }

// What has been entered for a stretch and an hour.
pub spec fn Draft.entry(self, key: StretchKey, hour: Hour) -> Entry {
  if @timelines.row(key) is some(timeline) { timeline.entry(hour) } else { Entry {} }
}

// Returns the hours that were set, which leave out any that have passed since they were selected.
pub fn Draft.set(
  edit self,
  coast: Coast,
  selection: Selection,
  new_values: Entry,
  now: Hour,
) -> Selection {
  require selection.stretches.end <= coast.size()
  claim succeeds == (now < selection.span.until <= now + hours.max_hours_ahead)
  claim if fails { identical(self, old self) }
  claim if succeeds {
    result.stretches == selection.stretches
      and result.span.from == max(selection.span.from, now)
      and result.span.until == selection.span.until
  }

  // **Edits.** The selection takes the new values, and nothing else that may be needed changes.
  claim every key: StretchKey, hour: Hour {
    if succeeds and may_be_ahead(hour, now) {
      if max(selection.span.from, now) <= hour < selection.span.until
          and any stretch in selection.stretches.first..selection.stretches.end {
            key == coast.key(stretch)
          } {
        @entry(key, hour).is_overlay((old self).entry(key, hour), new_values)
      } else {
        @entry(key, hour) == (old self).entry(key, hour)
      }
    }
  }

  target = selection.remaining(now)
  for stretch in target.stretches.first..target.stretches.end {
    var timeline = @timelines.get(coast.key(stretch)) else Timeline {}
    timeline.set(target.span, new_values, now)
    @timelines.put(coast.key(stretch), timeline)
  }

  target
}

// Discards the values of every stretch that's off the coast.
pub fn Draft.confine_to(edit self, coast: Coast) {
  claim every key: StretchKey, hour: Hour {
    @entry(key, hour) == if coast.has(key) { (old self).entry(key, hour) } else { Entry {} }
  }

  for key in @timelines.keys_in(:all) {
    if not coast.has(key) { @timelines.remove(key) }
  }
}

// Returns one entry for each hour of the span.
pub fn Draft.entries(self, coast: Coast, stretch: Size, span: Span) -> List<Entry> {
  claim result.size == span.until - span.from
  claim every i, entry in result { entry == @entry(coast.key(stretch), span.from + i) }

  timeline = @timelines.get(coast.key(stretch)) else Timeline {}
  List.filled_by(span.until - span.from, i => timeline.entries.get(span.from + i) else Entry {})
}

// The mark is in the week ahead, and the value that's entered there reaches its warning. The week
// is written out on purpose, so that a slip in `max_hours_ahead` fails a proof.
pub spec fn Draft.reaches(self, mark: Mark, office: Office, now: Hour) -> Bool {
  now <= mark.hour < now + 7 * 24
    and mark.stretch < office.coast.size()
    and any threshold in office.thresholds {
      threshold.name == mark.name
        and threshold.is_reached_by(@entry(office.coast.key(mark.stretch), mark.hour))
    }
}

// Where the values for the week ahead reach a warning, whatever other elements are missing.
pub fn Draft.chart(self, warning: Warning, office: Office, now: Hour) -> Chart {
  proved require warning.is_gathered_from(office.thresholds)
  claim result.name == warning.name and result.from == now
  claim every mark: Mark {
    result.has(mark) == (mark.name == warning.name and @reaches(mark, office, now))
  }

  week = Span { from: now, until: now + hours.max_hours_ahead }
  rows = List.filled_by(office.coast.size(), stretch => {
    @entries(office.coast, stretch, week).map(entry => warning.is_reached_by(entry))
  })

  Chart { name: warning.name, from: now, rows }
}

// Whether any of the selection's values reaches a threshold here, but not in `later`.
pub fn Draft.is_lowered_in(self, later: Draft, selection: Selection, office: Office) -> Bool {
  claim result or every stretch in selection.stretches.first..selection.stretches.end {
    key = office.coast.key(stretch)
    every hour in selection.span.from..selection.span.until {
      every threshold in office.thresholds {
        if threshold.is_reached_by(@entry(key, hour)) {
          threshold.is_reached_by(later.entry(key, hour))
        }
      }
    }
  }

  for stretch in selection.stretches.first..selection.stretches.end {
    after = later.entries(office.coast, stretch, selection.span)
    for at, entry in @entries(office.coast, stretch, selection.span) {
      if office.thresholds.any(
        threshold => threshold.is_reached_by(entry) and not threshold.is_reached_by(after[at])
      ) {
        return true
      }
    }
  }

  false
}

// The working values of a stretch in an hour, or none if an element hasn't been entered.
pub spec fn Draft.at(self, coast: Coast, stretch: Int, hour: Int) -> Conditions? {
  if not 0 <= stretch < coast.points.size - 1 { return none }
  @entry((coast.points[stretch], coast.points[stretch + 1]), try Hour.of(hour)).conditions()
}

pub spec fn Draft.is_complete(self, coast: Coast, from: Int, until: Int) -> Bool {
  every stretch in 0..coast.size() {
    every hour in from..until { @at(coast, stretch, hour) is not none }
  }
}

// Fails at the first gap, since nothing is ever assumed in place of a forecaster's value.
pub fn Draft.grid(self, coast: Coast, span: Span) -> Grid {
  claim succeeds == @is_complete(coast, span.from, span.until)
  claim if succeeds {
    result.rows.size == coast.size() and result.hours == span.until - span.from
  }

  claim if succeeds {
    every stretch in 0..coast.size() {
      every column in 0..result.hours {
        @at(coast, stretch, span.from + column) == result.rows[stretch][column]
      }
    }
  }

  var rows = List<List<Conditions>>()
  for stretch in 0..coast.size() {
    var row = List<Conditions>()
    for column, entry in @entries(coast, stretch, span) {
      conditions = entry.conditions()
        else fail Refusal.gap(coast.numbered_name(stretch), span.from + column, entry.missing())
      row.push(conditions)
    }

    rows.push(row)
  }

  Grid { hours: span.until - span.from, rows }
}

// Whether the hour may be still to come, if the clock that says `now` is up to a week fast. The
// week is written out on purpose, so that lowering `past_hours_kept` fails a proof.
spec fn may_be_ahead(hour: Hour, now: Hour) -> Bool { hour + 7 * 24 >= now }

// A rule for every change: a value that may still be needed can be replaced, but never erased. A
// change that issues a bulletin only has to keep those on the coast that it's `issued_for`.
pub spec fn Draft.keeps_values(self, before: Draft, now: Hour, issued_for: Coast?) -> Bool {
  every key: StretchKey, hour: Hour {
    is_left_out = issued_for is some(coast) and not coast.has(key)
    if may_be_ahead(hour, now) and not is_left_out {
      @entry(key, hour).has_elements_of(before.entry(key, hour))
    }
  }
}

// A rule for every bulletin: no stretch that's off its coast has a value, in any hour.
pub spec fn Draft.is_confined_to(self, coast: Coast) -> Bool {
  every key: StretchKey, hour: Hour { coast.has(key) or @entry(key, hour) == Entry {} }
}
