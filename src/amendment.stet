// Which changes to the values need an amendment, and why.
import ./compass
import ./grid { Grid }
import ./office { AmendmentLimits, Office }
import ./warning { Threshold, Warning, holds }
import ./weather { Conditions, Height, Speed, Visibility }

pub type Reason =
  | gains(warning: Text)
  | loses(warning: Text)
  | shift(degrees: Int)
  | speed(from: Speed, to: Speed)
  | waves(from: Height, to: Height)
  | visibility(from: Visibility, to: Visibility)

// The rule, for claims. It has its own arithmetic, so that a slip in the code can't change it too.
pub spec fn is_significant(
  issued: Conditions,
  current: Conditions,
  limit: AmendmentLimits,
  thresholds: [Threshold],
) -> Bool {
  apart = (issued.wind.direction - current.wind.direction).abs()
  (min(apart, 360 - apart) >= limit.direction
      and min(issued.wind.speed, current.wind.speed) > 0
      and max(issued.wind.speed, current.wind.speed) >= limit.direction_from_speed)
    or (issued.wind.speed - current.wind.speed).abs() >= limit.speed
    or (issued.waves.units - current.waves.units).abs() >= limit.waves.units
    or (any step in limit.visibility_steps {
      min(issued.visibility, current.visibility)
        <= step
        < max(issued.visibility, current.visibility)
    })
    or not warning.are_same(thresholds, issued, current)
}

// Why one hour of one stretch needs an amendment. It needs none if this is empty.
pub fn reasons(issued: Conditions, current: Conditions, office: Office) -> List<Reason> {
  claim result.is_empty() == not is_significant(issued, current, office.amend_at, office.thresholds)

  // **Harm.** A warning is said to be lost, or gained, exactly when a reader would find it so.
  claim every name: Text {
    had = holds(name, office.thresholds, issued)
    has = holds(name, office.thresholds, current)
    result.has(:loses(name)) == (had and not has) and result.has(:gains(name)) == (has and not had)
  }

  var found = warning_changes(issued, current, office)
  limit = office.amend_at
  (before, after) = (issued.wind, current.wind)
  shift = compass.shift(before.direction, after.direction)
  has_direction = before != weather.calm and after != weather.calm
  is_strong =
    before.speed >= limit.direction_from_speed or after.speed >= limit.direction_from_speed
  if has_direction and is_strong and shift.abs() >= limit.direction { found.push(:shift(shift)) }
  if (after.speed - before.speed).abs() >= limit.speed {
    found.push(:speed(before.speed, after.speed))
  }

  if (current.waves - issued.waves).abs() >= limit.waves {
    found.push(:waves(issued.waves, current.waves))
  }

  if limit.visibility_steps.any(
    step => (issued.visibility <= step) != (current.visibility <= step)
  ) {
    found.push(:visibility(issued.visibility, current.visibility))
  }

  found
}

fn warning_changes(issued: Conditions, current: Conditions, office: Office) -> List<Reason> {
  claim result.is_empty() == warning.are_same(office.thresholds, issued, current)
  claim every name: Text {
    had = holds(name, office.thresholds, issued)
    has = holds(name, office.thresholds, current)
    result.has(:loses(name)) == (had and not has) and result.has(:gains(name)) == (has and not had)
  }

  prove every warning in office.warnings {
    warning.applies_to(issued) == holds(warning.name, office.thresholds, issued)
      and warning.applies_to(current) == holds(warning.name, office.thresholds, current)
  }

  office.warnings.filter_map(warning => warning_change(issued, current, warning))
}

fn warning_change(issued: Conditions, current: Conditions, warning: Warning) -> Reason? {
  match (warning.applies_to(issued), warning.applies_to(current)) {
    (false, true) => :gains(warning.name)
    (true, false) => :loses(warning.name)
    (false, false) | (true, true) => none
  }
}

// `is_needed` has an item for each stretch, and `values` is what stands once they're amended.
pub data Amendment { is_needed: List<Bool>, values: Grid }

// A stretch that isn't amended keeps its issued values, so later edits are still measured from
// what was last published for it.
pub fn plan(issued: Grid, current: Grid, office: Office) -> Amendment {
  require issued.rows.size == current.rows.size and issued.hours == current.hours
  claim result.is_needed.size == result.values.rows.size == issued.rows.size
    and result.values.hours == issued.hours

  // **Amendments.** A stretch is amended exactly when one of its hours has changed significantly.
  claim every stretch in 0..issued.rows.size {
    result.is_needed[stretch] == (any hour in 0..issued.hours {
      is_significant(
        issued.rows[stretch][hour],
        current.rows[stretch][hour],
        office.amend_at,
        office.thresholds,
      )
    })
  }

  claim every stretch in 0..issued.rows.size {
    result.values.rows[stretch]
      == if result.is_needed[stretch] { current.rows[stretch] } else { issued.rows[stretch] }
  }

  // Whatever the thresholds, no warning is left missing or outdated, and no amendment is left due.
  claim every stretch in 0..issued.rows.size {
    every hour in 0..issued.hours {
      not is_significant(
        result.values.rows[stretch][hour],
        current.rows[stretch][hour],
        office.amend_at,
        office.thresholds,
      )
        and warning.are_same(
          office.thresholds,
          result.values.rows[stretch][hour],
          current.rows[stretch][hour],
        )
    }
  }

  count = issued.rows.size
  is_needed = List.filled_by(
    count,
    stretch => has_changed(issued.rows[stretch], current.rows[stretch], office),
  )
  rows = List.filled_by(count, stretch => if is_needed[stretch] {
    current.rows[stretch]
  } else {
    issued.rows[stretch]
  })

  Amendment { is_needed, values: Grid { hours: issued.hours, rows } }
}

fn has_changed(issued: [Conditions], current: [Conditions], office: Office) -> Bool {
  require issued.size == current.size
  claim result == any hour in 0..issued.size {
    is_significant(issued[hour], current[hour], office.amend_at, office.thresholds)
  }

  for hour in 0..issued.size {
    if not reasons(issued[hour], current[hour], office).is_empty() { return true }
  }

  false
}
