// The bulletins that have been approved, and the step from a proof to one of them.
part issued_terms

import server/store
import ./amendment { Amendment }
import ./baseline { Baseline, Latest }
import ./block { Block, Change }
import ./bulletin
import ./chart { Chart, Mark, Outline, Patch }
import ./coast { Coast }
import ./draft { Draft, span_ahead }
import ./grid { Grid }
import ./hours { Hour, Span }
import ./layout
import ./office { Office }
import ./refusal { Refusal }
import ./warning_lines
import ./weather { Conditions }

const max_bulletins_kept = 1000

pub type Request = full(until: Hour) | amendment

// What a forecaster asked for, and the text that they were shown.
pub data Proof { request: Request, text: Text }

pub data Bulletin { text: Text, approved_by: Text, approved_at: Moment }

// Every change copies the fields that aren't tables, so the one baseline has a table to itself.
const baseline_key = 0

// Full bulletins and amendments share one series of numbers, which begins at 1.
pub type Issued {
  pub readonly last_number: Int = 0,
  pub readonly bulletins: store.Table<Int, Bulletin> = store.Table(),
  baselines: store.Table<Int, Baseline> = store.Table(),
}

pub Issued is store.Tables

pub fn Issued.new() -> Issued { Issued {} }

pub fn Issued.latest(self, office: Office, now: Hour) -> Latest {
  claim (result is :comparable(_))
    == (@baseline() is some(stored) and stored.is_comparable(office, now))
  claim if result is :comparable(rest) and @baseline() is some(stored) {
    rest.continues(stored, now)
      and every stretch in 0..office.coast.size() { rest.has_values_of(stretch, stored) }
  }

  claim (result is :outdated | :early) == @is_incomparable(office, now)
  claim if result is :comparable(rest) {
    every mark: Mark { rest.gives(mark) == @has_in_force(mark, now) }
  }

  stored = @baselines.get(baseline_key) else return :absent
  if stored.span.until <= now { return :absent }

  // An unchanged value may reach a new threshold, and no comparison of values would notice.
  if stored.coast != office.coast or stored.thresholds != office.thresholds { return :outdated }

  // There's nothing to compare the first hours with.
  if now < stored.span.from { return :early }

  span = Span { from: now, until: stored.span.until }
  values = stored.values.without_first_hours(now - stored.span.from)
  :comparable(Baseline { ..stored, span, values })
}

// Returns the first of the span's hours that no bulletin has reached, if there is one.
pub fn Issued.first_uncovered(self, span: Span) -> Hour? {
  latest = @baselines.get(baseline_key) else return span.from
  if latest.span.until < span.until { max(span.from, latest.span.until) } else { none }
}

// `current` has the working values for the baseline's hours.
pub data Comparison { baseline: Baseline, current: Grid, plan: Amendment }

pub fn Issued.compare(self, draft: Draft, office: Office, now: Hour) -> Comparison {
  claim succeeds == @can_compare(draft, office, now)
  claim if fails Refusal.unissued and @baseline() is some(stored) { stored.span.until <= now }

  // **Harm.** It never says what's due without having looked at every hour from this one on.
  claim if succeeds and @baseline() is some(stored) {
    result.baseline.span == Span { from: now, until: stored.span.until }
  }

  // **Harm.** A stretch that isn't picked has been issued each warning that its values reach.
  claim if succeeds {
    every stretch in 0..office.coast.size() {
      every hour in now..result.baseline.span.until {
        entered = draft.entry(office.coast.key(stretch), hour)
        every threshold in office.thresholds {
          if not result.plan.is_needed[stretch] and threshold.is_reached_by(entered) {
            @warns(Mark { name: threshold.name, stretch, hour }, office.coast)
          }
        }
      }
    }
  }

  // **Comparison.** The stretches that are picked are those that are due, by the stored baseline.
  claim if succeeds and @baseline() is some(stored) {
    result.baseline.continues(stored, now)
      and result.plan.is_needed.size == office.coast.size()
      and every stretch, is_needed in result.plan.is_needed {
        is_needed == stored.is_due(stretch, draft, office, now)
      }
  }

  claim if succeeds and @baseline() is some(stored) {
    Span { from, until } = result.baseline.span
    result.plan.values.rows.size == office.coast.size()
      and result.plan.values.hours == until - from
      and every stretch, is_needed in result.plan.is_needed {
        every hour in from..until {
          some(result.plan.values.rows[stretch][hour - from])
            == if is_needed {
              draft.at(office.coast, stretch, hour)
            } else {
              stored.at(stretch, hour)
            }
        }
      }
  }

  baseline = match @latest(office, now) {
    :comparable(rest) => rest
    :absent => fail Refusal.unissued
    :outdated => fail Refusal.outdated
    :early => fail Refusal.early
  }

  current = draft.grid(office.coast, baseline.span)
  plan = amendment.plan(baseline.values, current, office)
  Comparison { baseline, current, plan }
}

// A full bulletin replaces the latest one, so it has to reach as far, even if the settings have
// changed. One that begins after the current hour is let off, or a wrong clock could lock the desk.
fn Issued.check_length(self, span: Span) {
  latest = @baselines.get(baseline_key) else return
  if latest.span.from <= span.from and span.until < latest.span.until {
    fail Refusal.short(latest.number, latest.span.until)
  }
}

// A bulletin's text, and the baseline that issuing it would leave.
data Composed { text: Text, baseline: Baseline }

fn Issued.compose(self, request: Request, draft: Draft, office: Office, now: Hour) -> Composed {
  claim succeeds == @can_compose(request, draft, office, now)
  claim if succeeds { @leaves(result.baseline, request, draft, office, now) }
  claim if succeeds {
    @is_text_of(result.text, result.baseline, request, draft, office, now)
  }

  number = @last_number + 1
  match request {
    :full(until) => {
      span = span_ahead(now, until, now)
      @check_length(span)
      values = draft.grid(office.coast, span)
      next = Baseline { number, coast: office.coast, thresholds: office.thresholds, span, values }
      block = warning_lines.next_block(self, next, office, now).text(office.coast, now)
      Composed { text: bulletin.full(number, block, values, span, office), baseline: next }
    }
    :amendment => {
      Comparison { baseline, plan, .. } = @compare(draft, office, now)
      if not plan.is_needed.has(true) { fail Refusal.unneeded }
      next = Baseline { ..baseline, values: plan.values }
      block = warning_lines.next_block(self, next, office, now).text(office.coast, now)
      Composed {
        text: bulletin.amending(number, next.number, block, plan, next.span, office),
        baseline: next,
      }
    }
  }
}

pub fn Issued.proof(self, request: Request, draft: Draft, office: Office, now: Hour) -> Proof {
  claim succeeds == @can_compose(request, draft, office, now)
  claim if succeeds { result.request == request }

  Proof { request, text: @compose(request, draft, office, now).text }
}

// Composes the bulletin again, and issues it only if it still reads the same. So an edit by someone
// else holds it up only if it matters. The text has the bulletin's number, so a proof is also out
// of date once any bulletin has been issued, including itself.
pub fn Issued.approve(
  edit self,
  proof: Proof,
  draft: Draft,
  office: Office,
  forecaster: Str,
  now: Moment,
) -> Int {
  // **Approval.** What's issued is the text of the proof, and a refusal issues nothing.
  claim if succeeds {
    result == @last_number == old @last_number + 1
      and @bulletins.get(result) is some(issued)
      and issued.text == proof.text
      and issued.approved_by == forecaster
      and issued.approved_at == now
      and layout.has_number(issued.text, result)
  }

  claim if fails { identical(self, old self) }

  // **Acceptance.** A proof is accepted exactly when asking for it again would give the same text.
  spec hour = hours.hour_of(now)
  claim if succeeds { (old self).can_compose(proof.request, draft, office, hour) }
  claim if (old self).proof(proof.request, draft, office, hour) returns fresh {
    succeeds == (fresh.text == proof.text)
  }

  // **Baseline.** Later edits are measured from the values that the text tells of.
  claim if succeeds {
    @baseline() is some(next)
      and (old self).leaves(next, proof.request, draft, office, hour)
      and (old self).is_text_of(proof.text, next, proof.request, draft, office, hour)
  }

  // **Harm.** An approval leaves no amendment due, and no warning missing or outdated.
  claim if succeeds {
    @baseline() is some(next) and next.is_up_to_date(draft, office, hour)
  }

  // **Harm.** The text's block leaves out no warning that's in force, and cancels none. No warning
  // goes out of force unless that block cancels or replaces it.
  claim if succeeds and @baseline() is some(next) {
    block = warning_lines.next_block(old self, next, office, hour)
    every mark: Mark {
      if @has_in_force(mark, hour) {
        not block.cancels(mark) and any standing in block.standing { standing.outline.has(mark) }
      } else if (old self).has_in_force(mark, hour) {
        block.cancels(mark) or block.replaces_all
      }
    }
  }

  claim if succeeds { @keeps_warnings(old self, hour) }

  current = @compose(proof.request, draft, office, hours.hour_of(now))
  if current.text != proof.text { fail Refusal.stale }

  // The block's lines are in the text, which shows that it calls off each warning that's lost.
  prove every patch in warning_lines.next_block(self, current.baseline, office, hour).cancelled {
    current.text.bytes.contains(patch.words("CANCELLED", office.coast, hour))
  }

  @last_number += 1
  @baselines.put(baseline_key, current.baseline)
  @bulletins.remove(@last_number - max_bulletins_kept)
  @bulletins.insert(@last_number, Bulletin {
    text: current.text,
    approved_by: forecaster,
    approved_at: now,
  })

  @last_number
}

// ## Rules for every change, which State.rules applies

// Bulletins are added one at a time under the next number, are never edited, and are dropped only
// once 1,000 later ones have been issued.
pub fn Issued.keeps_bulletins(self, before: Issued) -> Bool {
  is_issuing = @last_number != before.last_number
  if is_issuing and not (@last_number - 1 == before.last_number and @bulletins.has(@last_number)) {
    return false
  }

  @bulletins.all_changes(before.bulletins, (number, earlier, later) => match (earlier, later) {
    (none, _) => is_issuing and number == @last_number
    (some(_), none) => is_issuing and number <= @last_number - 1000
    (some(a), some(b)) => a == b
  })
}

// Otherwise an edit could move what later edits are measured from, with nobody being told.
pub fn Issued.keeps_baseline(self, before: Issued) -> Bool {
  @last_number != before.last_number
    or @baselines.all_changes(before.baselines, (_, earlier, later) => earlier == later)
}
