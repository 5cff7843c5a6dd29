// Carries out one forecaster's commands. A write gets its reply only once it's on disk.
import time
import server/rules
import server/saved_state
import ./coast { Coast }
import ./comparison { compare }
import ./composer { Proof, Request }
import ./draft { Draft, Selection }
import ./hours { Hour }
import ./issued { Issued }
import ./listing
import ./office { Office }
import ./protocol
import ./refusal { Refusal }
import ./reminder
import ./state { State, database }
import ./warning_lines
import ./weather { Entry }

// `body` is any number of whole lines, and `status` is what follows the OK.
pub data Reply { body: Text = "", status: Text }

// A session is in proof mode while it has a proof.
pub data Session { forecaster: Text, selection: Selection? = none, proof: Proof? = none }

// Any failure ends proof mode, so that an APPROVE after a mistyped PROOF can't issue an older one.
// Likewise, a SET after a mistyped SELECT has no older selection to overwrite.
pub fn Session.run(edit self, line: Str, office: Office) -> Reply {
  claim if fails { @proof is none }

  // **Proof mode.** A session only holds a proof that a reply has shown, and only approves that.
  claim if succeeds and @proof is some(held) { old @proof == held or result.body == held.text }
  claim before Issued.approve(_, proof, _, _, forecaster, _) {
    old @proof == proof and forecaster == old @forecaster
  }

  @run_command(line, office) catch e {
    @proof = none
    if protocol.may_mean_select(line) { @selection = none }
    fail e
  }
}

fn Session.run_command(edit self, line: Str, office: Office) -> Reply {
  now = hours.hour_of(Clock.now())
  match protocol.parse(line, office.coast, now) {
    :help => Reply { body: protocol.help(), status: "help" }
    :coast => Reply {
      body: listing.stretches(office.coast),
      status: office.coast.size().with_noun("stretch", "stretches"),
    }
    :select(wanted) => {
      selection = wanted.remaining(now)
      @selection = selection
      Reply { status: "selected {describe(selection, office.coast)}" }
    }
    :set(new_values) => @set(new_values, office)
    :show => {
      selection = (@selection else fail Refusal.unselected).remaining(now)
      Reply {
        body: listing.values(database.state().draft, office.coast, selection),
        status: describe(selection, office.coast),
      }
    }
    :check => {
      state = database.state()
      comparison = compare(state.issued, state.draft, office, now)
      Reply {
        body: listing.reasons(comparison, office),
        status: listing.verdict(comparison.verdict()),
      }
    }
    :warnings => list_warnings(office, now)
    :proof(request) => @enter_proof_mode(request, office, now)
    :approve => @approve(office)
    :bulletin(number) => read_bulletin(number)
  }
}

fn Session.set(edit self, new_values: Entry, office: Office) -> Reply {
  // **Confirmation.** The reply is OK only once the store has saved this edit of this selection.
  claim if succeeds {
    saved_state.Database.change returned _ and Draft.set returned _
  }

  claim before Draft.set(_, coast, selection, entry, _) {
    coast == office.coast and old @selection == selection and entry == new_values
  }

  claim if succeeds { @proof is none }

  // **Reminder.** The reply's body is the reminders for the values and hours that were set, and
  // then the lines for what they overwrote.
  claim if succeeds {
    any State.set returned outcome {
      any reminder.due(_, settings, entry, changed, _) returned due {
        (settings, entry, changed) == (office, new_values, outcome.changed)
          and result.body
            == listing.reminders(due)
              + listing.overwritten(outcome.overwritten, office.coast, outcome.hour)
      }
    }
  }

  selection = @selection else fail Refusal.unselected
  @proof = none
  edited = database.change(
    rules.no_caller(),
    (state, tx) => state.set(office, selection, new_values, hours.hour_of(tx.now)),
  )

  now = hours.hour_of(Clock.now())  // The hour may have turned during the save.
  reminders = reminder.due(database.state(), office, new_values, edited.changed, now)
  Reply {
    body: listing.reminders(reminders)
      + listing.overwritten(edited.overwritten, office.coast, edited.hour),
    status: "set {describe(edited.changed, office.coast)}",
  }
}

fn list_warnings(office: Office, now: Hour) -> Reply {
  state = database.state()
  overview = warning_lines.overview(state.issued, state.draft, office, now)
  status = match overview.number {
    some(number) => "warnings at bulletin {number}"
    none => "no bulletin is in force"
  }

  Reply { body: listing.warnings(overview, office.coast, now), status }
}

fn Session.enter_proof_mode(edit self, request: Request, office: Office, now: Hour) -> Reply {
  state = database.state()
  proof = composer.proof(state.issued, request, state.draft, office, now)
  @proof = proof
  Reply { body: proof.text, status: "proof: APPROVE issues it, and SET goes back to editing" }
}

fn Session.approve(edit self, office: Office) -> Reply {
  claim if succeeds {
    saved_state.Database.change returned _ and Issued.approve returned _
  }

  claim @proof is none

  proof = @proof.take() else fail Refusal.unproofed
  forecaster = @forecaster
  number = database.change(
    rules.no_caller(),
    (state, tx) => state.approve(office, proof, forecaster, tx.now),
  )

  Reply { status: "issued bulletin {number}" }
}

// With no number, reads the latest.
fn read_bulletin(wanted: Int?) -> Reply {
  state = database.state()
  number = wanted else state.issued.last_number
  bulletin = state.issued.bulletins.get(number) else fail Refusal.missing
  approval = "approved by {bulletin.approved_by} at {time.format(bulletin.approved_at)}"
  Reply { body: bulletin.text, status: "bulletin {number}, {approval}" }
}

fn describe(selection: Selection, coast: Coast) -> Text {
  Selection { stretches, span } = selection
  "{coast.name(stretches)}, {hours.text(span.from)} until {hours.text(span.until)}"
}
