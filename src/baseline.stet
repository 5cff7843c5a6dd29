// The values that were last issued, which later edits are measured from.
import server/store
import ./amendment
import ./chart { Chart, Mark }
import ./coast { Coast }
import ./draft { Draft }
import ./grid { Grid }
import ./hours { Hour, Span }
import ./office { Office }
import ./warning { Threshold, Warning }
import ./weather { Conditions }

// The values behind the latest full bulletin and its amendments, and the settings that it had.
pub data Baseline {
  number: Int,
  coast: Coast,
  thresholds: List<Threshold>,
  span: Span,
  values: Grid,
} where values.rows.size == coast.points.size - 1 and values.hours == span.until - span.from

pub Baseline is store.Row { thresholds as "warnings" }

pub fn Baseline.chart(self, warning: Warning) -> Chart {
  proved require warning.is_gathered_from(@thresholds)
  claim result.name == warning.name and result.from == @span.from
  claim every mark: Mark {
    result.has(mark) == (mark.name == warning.name and @gives(mark))
  }

  rows = @values.rows.map(row => row.map(sea => warning.applies_to(sea)))
  Chart { name: warning.name, from: @span.from, rows }
}

// How the latest bulletin stands, under the current settings and at the current hour.
pub type Latest =
  | absent                // None has been issued, or it has ended.
  | outdated              // It had another coast, or other thresholds.
  | early                 // The clock has been put back to before its first hour.
  | comparable(Baseline)  // This leaves out the hours that are over.

// The chart is blank unless the bulletin can be compared with.
pub fn Latest.chart(self, warning: Warning, now: Hour) -> Chart {
  proved require @can_chart(warning, now)
  claim result.name == warning.name and result.from == now
  claim every mark: Mark {
    result.has(mark) == (mark.name == warning.name and @gives(mark))
  }

  if self is :comparable(baseline) {
    baseline.chart(warning)
  } else {
    Chart { name: warning.name, from: now }
  }
}

// ## Terms for claims

// What was last issued for a stretch and an hour, if anything.
pub spec fn Baseline.at(self, stretch: Int, hour: Int) -> Conditions? {
  (try @values.rows.get(stretch)).get(hour - @span.from)
}

pub spec fn Baseline.gives(self, mark: Mark) -> Bool {
  @at(mark.stretch, mark.hour) is some(told) and warning.holds(mark.name, @thresholds, told)
}

pub spec fn Baseline.has_working_values(self, stretch: Int, draft: Draft) -> Bool {
  every hour in @span.from..@span.until { @at(stretch, hour) == draft.at(@coast, stretch, hour) }
}

pub spec fn Baseline.has_values_of(self, stretch: Int, earlier: Baseline) -> Bool {
  every hour in @span.from..@span.until { @at(stretch, hour) == earlier.at(stretch, hour) }
}

// In an hour that's still to come, the stretch has moved from what was last issued for it.
pub spec fn Baseline.is_due(self, stretch: Int, draft: Draft, office: Office, now: Hour) -> Bool {
  any hour in now..@span.until {
    @at(stretch, hour) is some(issued)
      and draft.at(office.coast, stretch, hour) is some(current)
      and amendment.is_significant(issued, current, office.amend_at, office.thresholds)
  }
}

pub spec fn Baseline.is_comparable(self, office: Office, now: Hour) -> Bool {
  @span.from <= now < @span.until and @coast == office.coast and @thresholds == office.thresholds
}

// It's for the same full bulletin as `earlier`, and leaves out just the hours that are over.
pub spec fn Baseline.continues(self, earlier: Baseline, now: Hour) -> Bool {
  @number == earlier.number
    and @coast == earlier.coast
    and @thresholds == earlier.thresholds
    and @span.from == now
    and @span.until == earlier.span.until
}

pub spec fn Baseline.has_current_warnings(self, stretch: Int, draft: Draft) -> Bool {
  every hour in @span.from..@span.until {
    @at(stretch, hour) is some(told)
      and draft.at(@coast, stretch, hour) is some(entered)
      and warning.are_same(@thresholds, told, entered)
  }
}

pub spec fn Baseline.is_up_to_date(self, draft: Draft, office: Office, now: Hour) -> Bool {
  every stretch in 0..office.coast.size() {
    not @is_due(stretch, draft, office, now) and @has_current_warnings(stretch, draft)
  }
}

pub spec fn Latest.gives(self, mark: Mark) -> Bool {
  self is :comparable(baseline) and baseline.gives(mark)
}

pub spec fn Latest.can_chart(self, warning: Warning, now: Hour) -> Bool {
  :comparable(baseline) = self else return true
  baseline.span.from == now and warning.is_gathered_from(baseline.thresholds)
}
