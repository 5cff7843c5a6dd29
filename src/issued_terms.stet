// The terms that claims use for what has been issued. None of this runs.
part of issued

pub spec fn Issued.baseline(self) -> Baseline? { @baselines.row(baseline_key) }

pub spec fn Issued.covers(self, hour: Hour) -> Bool {
  @baseline() is some(stored) and stored.span.from <= hour < stored.span.until
}

// What was last issued gives the mark, and was for this coast.
pub spec fn Issued.warns(self, mark: Mark, coast: Coast) -> Bool {
  opaque
  @baseline() is some(stored) and stored.coast == coast and stored.gives(mark)
}

// The stretch is counted along the coast that the latest bulletin had.
pub spec fn Issued.has_in_force(self, mark: Mark, now: Hour) -> Bool {
  now <= mark.hour and @baseline() is some(stored) and stored.gives(mark)
}

// The latest bulletin hasn't ended, but it had other settings or begins after the current hour.
pub spec fn Issued.is_incomparable(self, office: Office, now: Hour) -> Bool {
  @baseline() is some(stored) and now < stored.span.until and not stored.is_comparable(office, now)
}

// The values reach the mark, and it isn't in force. Nothing is, if old and new can't be compared.
pub spec fn Issued.is_unissued(self, mark: Mark, draft: Draft, office: Office, now: Hour) -> Bool {
  draft.reaches(mark, office, now)
    and (@is_incomparable(office, now) or not @has_in_force(mark, now))
}

// Each stretch of the baseline has its working values or those that it had before, and either way
// has the warnings that its working values call for.
pub spec fn Issued.has_true_baseline(self, before: Issued, draft: Draft) -> Bool {
  @baseline() is some(next) and every stretch in 0..next.coast.size() {
    next.has_current_warnings(stretch, draft)
      and (next.has_working_values(stretch, draft)
        or (before.baseline() is some(stored) and next.has_values_of(stretch, stored)))
  }
}

// An hour that has been forecast stays covered until it's over. That's only waived if the clock has
// been put back to before the latest bulletin.
pub spec fn Issued.keeps_hours_covered(self, before: Issued, now: Hour) -> Bool {
  is_clock_behind = before.baseline() is some(stored) and now < stored.span.from
  is_clock_behind or every hour: Hour {
    if now <= hour and before.covers(hour) { @covers(hour) }
  }
}

// A warning stays in force until its hour is over, unless a new bulletin's text calls it off.
pub spec fn Issued.keeps_warnings(self, before: Issued, now: Hour) -> Bool {
  every mark: Mark {
    if before.has_in_force(mark, now) {
      before.baseline() is some(stored)
        and @baseline() is some(next)
        and ((next.coast == stored.coast and next.gives(mark))
          or (@last_number != before.last_number
            and @bulletins.row(@last_number) is some(latest)
            and block.calls_off(latest.text, mark, stored.coast, now)))
    }
  }
}
