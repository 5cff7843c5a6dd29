// Everything that is saved, and the two changes to it: an edit and an approval.
import server/saved_state
import server/store
import ./chart { Mark, Patch }
import ./composer { Proof }
import ./draft { Draft, Selection }
import ./hours { Hour }
import ./issued { Issued }
import ./office { Office }
import ./warning_lines
import ./weather { Entry }

pub type State { pub draft: Draft = Draft.new(), pub issued: Issued = Issued.new() }

pub State is store.Tables

pub State is saved_state.Stored {
  // These run after every change, and are proved of every command, including any that's added.
  fn rules(before: State, after: State, edit tx: saved_state.Tx) {
    State { draft, issued } = after  // A new field won't compile until it's listed here.

    kept_bulletins =
      tx.keeps_rule("issued bulletins stay as they are", issued.keeps_bulletins(before.issued))
    proved require kept_bulletins

    kept_baseline =
      tx.keeps_rule("only a bulletin moves the baseline", issued.keeps_baseline(before.issued))
    proved require kept_baseline

    // These read the whole forecast, so they're proved and never run.
    proved require issued.keeps_hours_covered(before.issued, hours.hour_of(tx.now))
    proved require issued.keeps_warnings(before.issued, hours.hour_of(tx.now))
    if issued.last_number != before.issued.last_number {
      proved require issued.has_true_baseline(before.issued, draft)
      proved require issued.baseline() is some(next)
        and draft.is_confined_to(next.coast)
        and draft.keeps_values(before.draft, hours.hour_of(tx.now), issued_for: next.coast)
    } else {
      proved require draft.keeps_values(before.draft, hours.hour_of(tx.now), issued_for: none)
    }
  }
}

// When an edit was made, what it set, and the unissued warnings that it took away.
pub data Edited { hour: Hour, changed: Selection, overwritten: List<Patch> }

// What's overwritten is found in the same change, so that no other forecaster's can come between.
pub fn State.set(
  edit self,
  office: Office,
  selection: Selection,
  new_values: Entry,
  now: Hour,
) -> Edited {
  claim if succeeds { result.hour == now and Draft.set returned result.changed }

  // **Overwriting.** It reports exactly the unissued warnings that the values no longer reach.
  claim every mark: Mark {
    if succeeds {
      (any patch in result.overwritten { patch.has(mark) })
        == (@issued.is_unissued(mark, old @draft, office, now)
          and not @draft.reaches(mark, office, now))
    }
  }

  before = copy @draft
  changed = @draft.set(office.coast, selection, new_values, now)

  // Most edits lower nothing, and charting the whole week would take longer than the rest of SET.
  if not before.is_lowered_in(@draft, changed, office) {
    return Edited { hour: now, changed, overwritten: [] }
  }

  overwritten = warning_lines.overwritten(@issued, before, @draft, office, now)
  Edited { hour: now, changed, overwritten }
}

// Issues the proof, and returns the new bulletin's number.
pub fn State.approve(edit self, office: Office, proof: Proof, forecaster: Str, now: Moment) -> Int {
  number = @issued.approve(proof, @draft, office, forecaster, now)

  // A stretch that came back with older values could withdraw this bulletin's warnings.
  @draft.confine_to(office.coast)
  number
}

pub const database = saved_state.Database<State>.new()
