// Merges a grid into areas of neighboring stretches, and each area's hours into periods.
//
// An area takes in the next stretch while they match in every hour. A period then takes in the next
// hour while everything in it still matches, so a slow drift can't run past the tolerances.
import ./coast { Stretches }
import ./grid { Grid }
import ./summary { Summary, Tolerances }
import ./warning { Threshold }
import ./weather { Conditions }

// `first` and `end` are columns of the grid, and the one at `end` isn't in the period.
pub data Period { first: Size, end: Size, summary: Summary }

pub data Area { stretches: Stretches, periods: List<Period> }

pub data Rules { tolerances: Tolerances, thresholds: List<Threshold> }

fn Rules.allow(self, summary: Summary) -> Bool { summary.is_uniform(@tolerances, @thresholds) }

pub spec fn Area.has(self, stretch: Int) -> Bool { @stretches.first <= stretch < @stretches.end }
pub spec fn Period.has(self, hour: Int) -> Bool { @first <= hour < @end }

pub spec fn Area.has_each_hour_once(self, grid: Grid) -> Bool {
  every hour in 0..grid.hours { @periods.count(period => period.has(hour)) == 1 }
}

// A trend is judged from the period before, so each has to begin where that one ends.
pub spec fn are_in_order(periods: [Period]) -> Bool {
  every at in 1..periods.size { periods[at - 1].end == periods[at].first }
}

// Each value is within its period's ranges, and has exactly its period's warnings.
pub spec fn Area.hides_nothing(self, grid: Grid, thresholds: [Threshold]) -> Bool {
  @stretches.end <= grid.rows.size and every period in @periods {
    period.first < period.end <= grid.hours and every stretch in @stretches.first..@stretches.end {
      every hour in period.first..period.end {
        period.summary.includes(grid.rows[stretch][hour]) and every threshold in thresholds {
          period.summary.reaches(threshold) == threshold.applies_to(grid.rows[stretch][hour])
        }
      }
    }
  }
}

// Merges the stretches that are `wanted`, and leaves out the others.
pub fn areas(grid: Grid, wanted: [Bool], rules: Rules) -> List<Area> {
  require wanted.size == grid.rows.size

  // **Coverage.** Each wanted stretch is in exactly one area, and each hour in one of its periods.
  claim every stretch in 0..wanted.size {
    result.count(area => area.has(stretch)) == if wanted[stretch] { 1 } else { 0 }
  }

  claim every area in result { area.has_each_hour_once(grid) and are_in_order(area.periods) }

  // **Warnings.** Merging never hides a value that reaches a threshold.
  claim every area in result { area.hides_nothing(grid, rules.thresholds) }

  var found = List<Area>(), next = 0
  while next < wanted.size {
    invariant every stretch in 0..wanted.size {
      found.count(area => area.has(stretch))
        == if stretch < next and wanted[stretch] { 1 } else { 0 }
    }

    if wanted[next] {
      area = area_from(next, grid, wanted, rules)
      next = area.stretches.end
      found.push(area)
    } else {
      next += 1
    }
  }

  found
}

fn area_from(first: Size, grid: Grid, wanted: [Bool], rules: Rules) -> Area {
  require first < wanted.size == grid.rows.size and wanted[first]
  claim result.stretches.first == first and result.stretches.end <= wanted.size
  claim every stretch in first..result.stretches.end { wanted[stretch] }
  claim result.has_each_hour_once(grid) and are_in_order(result.periods)
  claim result.hides_nothing(grid, rules.thresholds)

  var hourly = grid.rows[first].map(conditions => Summary.of(conditions)), end = first + 1
  while end < wanted.size and wanted[end] {
    invariant hourly.size == grid.hours and every summary in hourly { rules.allow(summary) }
    invariant every stretch in first..end {
      wanted[stretch]
        and every hour in 0..grid.hours { hourly[hour].includes(grid.rows[stretch][hour]) }
    }

    hourly = widen(hourly, grid.rows[end], rules) else break
    end += 1
  }

  Area { stretches: Stretches { first, end }, periods: periods(hourly, rules) }
}

// Adds a stretch to each hour's summary. Returns none if it doesn't match in one of them.
fn widen(hourly: [Summary], row: [Conditions], rules: Rules) -> List<Summary>? {
  wider = List.filled_by(hourly.size, hour => hourly[hour].join(Summary.of(row[hour])))
  if wider.all(summary => rules.allow(summary)) { wider } else { none }
}

spec fn Period.summarizes(self, hourly: [Summary], rules: Rules) -> Bool {
  @first < @end <= hourly.size
    and rules.allow(@summary)
    and every hour in @first..@end { @summary.encloses(hourly[hour]) }
}

fn periods(hourly: [Summary], rules: Rules) -> List<Period> {
  proved require every summary in hourly { rules.allow(summary) }
  claim every hour in 0..hourly.size { result.count(period => period.has(hour)) == 1 }
  claim every period in result { period.summarizes(hourly, rules) }
  claim are_in_order(result)

  var found = List<Period>(), next = 0
  while next < hourly.size {
    invariant every hour in 0..hourly.size {
      found.count(period => period.has(hour)) == if hour < next { 1 } else { 0 }
    }

    invariant are_in_order(found) and (found.last()?.end else 0) == next

    period = period_from(next, hourly, rules)
    next = period.end
    found.push(period)
  }

  found
}

fn period_from(first: Size, hourly: [Summary], rules: Rules) -> Period {
  proved require first < hourly.size and rules.allow(hourly[first])
  claim result.first == first and result.summarizes(hourly, rules)

  var summary = hourly[first], end = first + 1
  while end < hourly.size {
    wider = summary.join(hourly[end])
    if not rules.allow(wider) { break }
    summary = wider
    end += 1
  }

  Period { first, end, summary }
}
