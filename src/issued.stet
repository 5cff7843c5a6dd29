// The bulletins that have been approved. Only the approval of a proof can change them.
part issued_terms

import server/store
import ./baseline { Baseline, Latest }
import ./block
import ./chart { Mark }
import ./coast { Coast }
import ./composer { Proof }
import ./draft { Draft }
import ./hours { Hour, Span }
import ./layout
import ./office { Office }
import ./refusal { Refusal }
import ./warning_lines { next_block }

const max_bulletins_kept = 1000

pub data Bulletin { text: Text, approved_by: Text, approved_at: Moment }

// Every change copies the fields that aren't tables, so the one baseline has a table to itself.
const baseline_key = 0

// Full bulletins and amendments share one series of numbers, which begins at 1.
pub type Issued {
  pub readonly last_number: Int = 0,
  pub readonly bulletins: store.Table<Int, Bulletin> = store.Table(),
  baselines: store.Table<Int, Baseline> = store.Table(),
}

pub Issued is store.Tables

pub fn Issued.new() -> Issued { Issued {} }

pub fn Issued.latest(self, office: Office, now: Hour) -> Latest {
  claim (result is :comparable(_))
    == (@baseline() is some(stored) and stored.is_comparable(office, now))
  claim if result is :comparable(rest) and @baseline() is some(stored) {
    rest.continues(stored, now)
      and every stretch in 0..office.coast.size() { rest.has_values_of(stretch, stored) }
  }

  claim (result is :outdated | :early) == @is_incomparable(office, now)
  claim every mark: Mark {
    result.gives(mark) == (@has_in_force(mark, now) and not @is_incomparable(office, now))
  }

  stored = @baselines.get(baseline_key) else return :absent
  if stored.span.until <= now { return :absent }

  // An unchanged value may reach a new threshold, and no comparison of values would notice.
  if stored.coast != office.coast or stored.thresholds != office.thresholds { return :outdated }

  // There's nothing to compare the first hours with.
  if now < stored.span.from { return :early }

  span = Span { from: now, until: stored.span.until }
  values = stored.values.without_first_hours(now - stored.span.from)
  :comparable(Baseline { ..stored, span, values })
}

// Returns the first of the span's hours that no bulletin has reached, if there is one.
pub fn Issued.first_uncovered(self, span: Span) -> Hour? {
  stored = @baselines.get(baseline_key) else return span.from
  if stored.span.until < span.until { max(span.from, stored.span.until) } else { none }
}

// A full bulletin replaces the latest one, so it has to reach as far, even if the settings have
// changed. One that begins after the current hour is let off, or a wrong clock could lock the desk.
pub fn Issued.check_length(self, span: Span) {
  stored = @baselines.get(baseline_key) else return
  if stored.span.from <= span.from and span.until < stored.span.until {
    fail Refusal.short(stored.number, stored.span.until)
  }
}

// Composes the bulletin again, and issues it only if it still reads the same. So an edit by someone
// else holds it up only if it matters. The text has the bulletin's number, so a proof is also out
// of date once any bulletin has been issued, including itself.
pub fn Issued.approve(
  edit self,
  proof: Proof,
  draft: Draft,
  office: Office,
  forecaster: Str,
  now: Moment,
) -> Int {
  // **Approval.** What's issued is the text of the proof, and a refusal issues nothing.
  claim if succeeds {
    result == @last_number == old @last_number + 1
      and @bulletins.get(result) is some(issued)
      and issued.text == proof.text
      and issued.approved_by == forecaster
      and issued.approved_at == now
      and layout.has_number(issued.text, result)
  }

  claim if fails { identical(self, old self) }

  // **Acceptance.** A proof is accepted exactly when asking for it again would give the same text.
  spec hour = hours.hour_of(now)
  claim if succeeds {
    composer.can_compose(old self, proof.request, draft, office, hour)
  }

  claim if composer.proof(old self, proof.request, draft, office, hour) returns fresh {
    succeeds == (fresh.text == proof.text)
  }

  // **Baseline.** Later edits are measured from the values that the text tells of.
  claim if succeeds {
    @baseline() is some(next)
      and composer.leaves(old self, next, proof.request, draft, office, hour)
      and composer.is_text_of(old self, proof.text, next, proof.request, draft, office, hour)
  }

  // **Harm.** An approval leaves no amendment due, and no warning missing or outdated.
  claim if succeeds {
    @baseline() is some(next) and next.is_up_to_date(draft, office, hour)
  }

  // **Harm.** The text's block leaves out no warning that's in force, and cancels none. No warning
  // goes out of force unless that block cancels or replaces it.
  claim if succeeds and @baseline() is some(next) {
    block = next_block(old self, next, office, hour)
    every mark: Mark {
      if @has_in_force(mark, hour) {
        not block.cancels(mark) and any standing in block.standing { standing.outline.has(mark) }
      } else if (old self).has_in_force(mark, hour) {
        block.cancels(mark) or block.replaces_all
      }
    }
  }

  claim if succeeds { @keeps_warnings(old self, hour) }

  current = composer.compose(self, proof.request, draft, office, hours.hour_of(now))
  if current.text != proof.text { fail Refusal.stale }

  // The block's lines are in the text, which shows that it calls off each warning that's lost.
  prove every patch in next_block(self, current.baseline, office, hour).cancelled {
    current.text.bytes.contains(patch.words("CANCELLED", office.coast, hour))
  }

  @last_number += 1
  @baselines.put(baseline_key, current.baseline)
  @bulletins.remove(@last_number - max_bulletins_kept)
  @bulletins.insert(@last_number, Bulletin {
    text: current.text,
    approved_by: forecaster,
    approved_at: now,
  })

  @last_number
}

// ## Rules for every change, which State.rules applies

// Bulletins are added one at a time under the next number, are never edited, and are dropped only
// once 1,000 later ones have been issued. That figure is written out on purpose, so that lowering
// `max_bulletins_kept` breaks this rule and doesn't move it.
pub fn Issued.keeps_bulletins(self, before: Issued) -> Bool {
  is_issuing = @last_number != before.last_number
  if is_issuing and not (@last_number - 1 == before.last_number and @bulletins.has(@last_number)) {
    return false
  }

  @bulletins.all_changes(before.bulletins, (number, earlier, later) => match (earlier, later) {
    (none, _) => is_issuing and number == @last_number
    (some(_), none) => is_issuing and number <= @last_number - 1000
    (some(a), some(b)) => a == b
  })
}

// Otherwise an edit could move what later edits are measured from, with nobody being told.
pub fn Issued.keeps_baseline(self, before: Issued) -> Bool {
  @last_number != before.last_number
    or @baselines.all_changes(before.baselines, (_, earlier, later) => earlier == later)
}
