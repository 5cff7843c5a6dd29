// Composes the next bulletin, for a proof or for its approval.
import ./baseline { Baseline }
import ./bulletin
import ./comparison { Comparison, can_compare, compare }
import ./draft { Draft, span_ahead }
import ./hours { Hour }
import ./issued { Issued }
import ./layout
import ./office { Office }
import ./refusal { Refusal }
import ./warning_lines { next_block }

pub type Request = full(until: Hour) | amendment

// What a forecaster asked for, and the text that they were shown.
pub data Proof { request: Request, text: Text }

// A bulletin's text, and the baseline that issuing it would leave.
pub data Composed { text: Text, baseline: Baseline }

pub fn compose(
  issued: Issued,
  request: Request,
  draft: Draft,
  office: Office,
  now: Hour,
) -> Composed {
  claim succeeds == can_compose(issued, request, draft, office, now)
  claim if succeeds { leaves(issued, result.baseline, request, draft, office, now) }
  claim if succeeds {
    is_text_of(issued, result.text, result.baseline, request, draft, office, now)
  }

  number = issued.last_number + 1
  match request {
    :full(until) => {
      span = span_ahead(now, until, now)
      issued.check_length(span)
      values = draft.grid(office.coast, span)
      next = Baseline { number, coast: office.coast, thresholds: office.thresholds, span, values }
      block = next_block(issued, next, office, now).text(office.coast, now)
      Composed { text: bulletin.full(number, block, values, span, office), baseline: next }
    }
    :amendment => {
      Comparison { baseline, plan, .. } = compare(issued, draft, office, now)
      if not plan.is_needed.has(true) { fail Refusal.unneeded }
      next = Baseline { ..baseline, values: plan.values }
      block = next_block(issued, next, office, now).text(office.coast, now)
      Composed {
        text: bulletin.amending(number, next.number, block, plan, next.span, office),
        baseline: next,
      }
    }
  }
}

pub fn proof(issued: Issued, request: Request, draft: Draft, office: Office, now: Hour) -> Proof {
  claim succeeds == can_compose(issued, request, draft, office, now)
  claim if succeeds { result.request == request }

  Proof { request, text: compose(issued, request, draft, office, now).text }
}

// ## Terms for claims

pub spec fn can_compose(
  issued: Issued,
  request: Request,
  draft: Draft,
  office: Office,
  now: Hour,
) -> Bool {
  match request {
    :full(until) => now < until <= now + hours.max_hours_ahead
      and not (issued.covers(now) and issued.covers(until))
      and draft.is_complete(office.coast, now, until)
    :amendment => can_compare(issued, draft, office, now)
      and issued.baseline() is some(stored)
      and any stretch in 0..office.coast.size() { stored.is_due(stretch, draft, office, now) }
  }
}

// A full bulletin leaves the working values of every stretch as the baseline, and an amendment
// leaves those of the stretches that were due. The others keep what was issued for them before.
pub spec fn leaves(
  issued: Issued,
  next: Baseline,
  request: Request,
  draft: Draft,
  office: Office,
  now: Hour,
) -> Bool {
  next.coast == office.coast and next.thresholds == office.thresholds and match request {
    :full(until) => next.number == issued.last_number + 1
      and next.span.from == now
      and next.span.until == until
      and every stretch in 0..office.coast.size() { next.has_working_values(stretch, draft) }
    :amendment => issued.baseline() is some(stored)
      and next.continues(stored, now)
      and every stretch in 0..office.coast.size() {
        if stored.is_due(stretch, draft, office, now) {
          next.has_working_values(stretch, draft)
        } else {
          next.has_values_of(stretch, stored)
        }
      }
  }
}

// The text is the next bulletin, and tells of `next`: all of it, or the stretches that were due.
pub spec fn is_text_of(
  issued: Issued,
  text: Text,
  next: Baseline,
  request: Request,
  draft: Draft,
  office: Office,
  now: Hour,
) -> Bool {
  block = next_block(issued, next, office, now).text(office.coast, now)
  match request {
    :full(_) => layout.is_full(text, issued.last_number + 1, block, next.values, next.span, office)
    :amendment => {
      stored = issued.baseline() else return false
      due = range_list(0, office.coast.size())
        .map(stretch => stored.is_due(stretch, draft, office, now))
      layout.is_amendment(
        text,
        issued.last_number + 1,
        stored.number,
        block,
        next.values,
        due,
        next.span,
        office,
      )
    }
  }
}
