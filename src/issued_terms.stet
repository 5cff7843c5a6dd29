// The terms that issued.stet's claims use. None of this runs.
part of issued

pub spec fn Issued.baseline(self) -> Baseline? { @baselines.row(baseline_key) }

spec fn Issued.covers(self, hour: Hour) -> Bool {
  @baseline() is some(stored) and stored.span.from <= hour < stored.span.until
}

// What was last issued gives the mark, and was for this coast.
pub spec fn Issued.warns(self, mark: Mark, coast: Coast) -> Bool {
  opaque
  @baseline() is some(stored) and stored.coast == coast and stored.gives(mark)
}

// The stretch is counted along the coast that the latest bulletin had.
pub spec fn Issued.has_in_force(self, mark: Mark, now: Hour) -> Bool {
  now <= mark.hour and @baseline() is some(stored) and stored.gives(mark)
}

// The latest bulletin hasn't ended, but it had other settings or begins after the current hour.
pub spec fn Issued.is_incomparable(self, office: Office, now: Hour) -> Bool {
  @baseline() is some(stored) and now < stored.span.until and not stored.is_comparable(office, now)
}

// The values reach the mark, and it isn't in force. Nothing is, if old and new can't be compared.
pub spec fn Issued.is_unissued(self, mark: Mark, draft: Draft, office: Office, now: Hour) -> Bool {
  draft.reaches(mark, office, now)
    and (@is_incomparable(office, now) or not @has_in_force(mark, now))
}

spec fn Issued.can_compare(self, draft: Draft, office: Office, now: Hour) -> Bool {
  @baseline() is some(stored)
    and stored.is_comparable(office, now)
    and draft.is_complete(office.coast, now, stored.span.until)
}

spec fn Issued.can_compose(
  self,
  request: Request,
  draft: Draft,
  office: Office,
  now: Hour,
) -> Bool {
  match request {
    :full(until) => now < until <= now + hours.max_hours_ahead
      and not (@covers(now) and @covers(until))
      and draft.is_complete(office.coast, now, until)
    :amendment => @can_compare(draft, office, now)
      and @baseline() is some(stored)
      and any stretch in 0..office.coast.size() { stored.is_due(stretch, draft, office, now) }
  }
}

// A full bulletin leaves the working values of every stretch as the baseline, and an amendment
// leaves those of the stretches that were due. The others keep what was issued for them before.
spec fn Issued.leaves(
  self,
  next: Baseline,
  request: Request,
  draft: Draft,
  office: Office,
  now: Hour,
) -> Bool {
  next.coast == office.coast and next.thresholds == office.thresholds and match request {
    :full(until) => next.number == @last_number + 1
      and next.span.from == now
      and next.span.until == until
      and every stretch in 0..office.coast.size() { next.has_working_values(stretch, draft) }
    :amendment => @baseline() is some(stored)
      and next.continues(stored, now)
      and every stretch in 0..office.coast.size() {
        if stored.is_due(stretch, draft, office, now) {
          next.has_working_values(stretch, draft)
        } else {
          next.has_values_of(stretch, stored)
        }
      }
  }
}

// The text is the next bulletin, and tells of `next`: all of it, or the stretches that were due.
spec fn Issued.is_text_of(
  self,
  text: Text,
  next: Baseline,
  request: Request,
  draft: Draft,
  office: Office,
  now: Hour,
) -> Bool {
  block = warning_lines.next_block(self, next, office, now).text(office.coast, now)
  match request {
    :full(_) => layout.is_full(text, @last_number + 1, block, next.values, next.span, office)
    :amendment => {
      stored = @baseline() else return false
      due = range_list(0, office.coast.size())
        .map(stretch => stored.is_due(stretch, draft, office, now))
      layout.is_amendment(
        text,
        @last_number + 1,
        stored.number,
        block,
        next.values,
        due,
        next.span,
        office,
      )
    }
  }
}

// Each stretch of the baseline has its working values or those that it had before, and either way
// has the warnings that its working values call for.
pub spec fn Issued.has_true_baseline(self, before: Issued, draft: Draft) -> Bool {
  @baseline() is some(next) and every stretch in 0..next.coast.size() {
    next.has_current_warnings(stretch, draft)
      and (next.has_working_values(stretch, draft)
        or (before.baseline() is some(stored) and next.has_values_of(stretch, stored)))
  }
}

// An hour that has been forecast stays covered until it's over. That's only waived if the clock has
// been put back to before the latest bulletin.
pub spec fn Issued.keeps_hours_covered(self, before: Issued, now: Hour) -> Bool {
  is_clock_behind = before.baseline() is some(stored) and now < stored.span.from
  is_clock_behind or every hour: Hour {
    if now <= hour and before.covers(hour) { @covers(hour) }
  }
}

// A warning stays in force until its hour is over, unless a new bulletin's text calls it off.
pub spec fn Issued.keeps_warnings(self, before: Issued, now: Hour) -> Bool {
  every mark: Mark {
    if before.has_in_force(mark, now) {
      before.baseline() is some(stored)
        and @baseline() is some(next)
        and ((next.coast == stored.coast and next.gives(mark))
          or (@last_number != before.last_number
            and @bulletins.row(@last_number) is some(latest)
            and block.calls_off(latest.text, mark, stored.coast, now)))
    }
  }
}
