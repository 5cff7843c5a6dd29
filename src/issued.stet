// The bulletins that have been approved, and the step from a proof to one of them.
import server/store
import ./bulletin
import ./draft { Draft, span_ahead }
import ./hours { Hour }
import ./office { Office }
import ./refusal { Refusal }

const max_bulletins_kept = 1000

pub type Request = full(until: Hour)

// What a forecaster asked for, and the text that they were shown.
pub data Proof { request: Request, text: Text }

pub data Bulletin { text: Text, approved_by: Text, approved_at: Moment }

// Bulletins are numbered from 1.
pub type Issued {
  pub readonly last_number: Int = 0,
  pub readonly bulletins: store.Table<Int, Bulletin> = store.Table(),
}

pub Issued is store.Tables

pub fn Issued.new() -> Issued { Issued {} }

pub fn Issued.proof(self, request: Request, draft: Draft, office: Office, now: Hour) -> Proof {
  :full(until) = request
  span = span_ahead(now, until, now)
  grid = draft.grid(office.coast, span)
  Proof { request, text: bulletin.full(@last_number + 1, grid, span, office) }
}

// Composes the bulletin again, and issues it only if it still reads the same. So an edit by someone
// else holds it up only if it matters. The text has the bulletin's number, so a proof is also out
// of date once any bulletin has been issued, including itself.
pub fn Issued.approve(
  edit self,
  proof: Proof,
  draft: Draft,
  office: Office,
  forecaster: Str,
  now: Moment,
) -> Int {
  // **Approval.** What's issued is the text of the proof, and a refusal issues nothing.
  claim if succeeds {
    result == @last_number == old @last_number + 1
      and @bulletins.get(result) is some(issued)
      and issued.text == proof.text
  }

  claim if fails { identical(self, old self) }

  current = @proof(proof.request, draft, office, hours.hour_of(now))
  if current.text != proof.text { fail Refusal.stale }

  @last_number += 1
  @bulletins.remove(@last_number - max_bulletins_kept)
  @bulletins.insert(@last_number, Bulletin {
    text: current.text,
    approved_by: forecaster,
    approved_at: now,
  })

  @last_number
}
