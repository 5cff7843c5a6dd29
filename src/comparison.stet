// Compares the working values with the latest bulletin's, over the hours that it has left.
import ./amendment { Amendment }
import ./baseline { Baseline }
import ./chart { Mark }
import ./draft { Draft }
import ./grid { Grid }
import ./hours { Hour, Span }
import ./issued { Issued }
import ./office { Office }
import ./refusal { Refusal }

// `current` has the working values for the baseline's hours.
pub data Comparison { baseline: Baseline, current: Grid, plan: Amendment }

// How many stretches need an amendment, and the number of the full bulletin that it would amend.
pub data Verdict { stretches_due: Size, number: Int }

pub fn Comparison.verdict(self) -> Verdict {
  Verdict { stretches_due: @plan.is_needed.count(is_needed => is_needed), number: @baseline.number }
}

pub fn compare(issued: Issued, draft: Draft, office: Office, now: Hour) -> Comparison {
  claim succeeds == can_compare(issued, draft, office, now)
  claim if fails Refusal.unissued and issued.baseline() is some(stored) { stored.span.until <= now }

  // **Harm.** It never says what's due without having looked at every hour from this one on.
  claim if succeeds and issued.baseline() is some(stored) {
    result.baseline.span == Span { from: now, until: stored.span.until }
  }

  // **Harm.** A stretch that isn't picked has been issued each warning that its values reach.
  claim if succeeds {
    every stretch in 0..office.coast.size() {
      every hour in now..result.baseline.span.until {
        entered = draft.entry(office.coast.key(stretch), hour)
        every threshold in office.thresholds {
          if not result.plan.is_needed[stretch] and threshold.is_reached_by(entered) {
            issued.warns(Mark { name: threshold.name, stretch, hour }, office.coast)
          }
        }
      }
    }
  }

  // **Comparison.** The stretches that are picked are those that are due, by the stored baseline.
  claim if succeeds and issued.baseline() is some(stored) {
    result.baseline.continues(stored, now)
      and result.plan.is_needed.size == office.coast.size()
      and every stretch, is_needed in result.plan.is_needed {
        is_needed == stored.is_due(stretch, draft, office, now)
      }
  }

  claim if succeeds and issued.baseline() is some(stored) {
    Span { from, until } = result.baseline.span
    result.plan.values.rows.size == office.coast.size()
      and result.plan.values.hours == until - from
      and every stretch, is_needed in result.plan.is_needed {
        every hour in from..until {
          some(result.plan.values.rows[stretch][hour - from])
            == if is_needed {
              draft.at(office.coast, stretch, hour)
            } else {
              stored.at(stretch, hour)
            }
        }
      }
  }

  baseline = match issued.latest(office, now) {
    :comparable(rest) => rest
    :absent => fail Refusal.unissued
    :outdated => fail Refusal.outdated
    :early => fail Refusal.early
  }

  current = draft.grid(office.coast, baseline.span)
  plan = amendment.plan(baseline.values, current, office)
  Comparison { baseline, current, plan }
}

pub spec fn can_compare(issued: Issued, draft: Draft, office: Office, now: Hour) -> Bool {
  issued.baseline() is some(stored)
    and stored.is_comparable(office, now)
    and draft.is_complete(office.coast, now, stored.span.until)
}
