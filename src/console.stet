// Carries out one forecaster's commands. A write gets its reply only once it's on disk.
import server/rules
import ./bulletin
import ./coast { Coast }
import ./office { Office }
import ./draft { Selection }
import ./hours
import ./listing
import ./protocol
import ./refusal { Refusal }
import ./state { database }
import ./weather { Entry }

// `body` is any number of whole lines, and `status` is what follows the OK.
pub data Reply { body: Text = "", status: Text }

pub data Session { forecaster: Text, selection: Selection? = none }

pub fn Session.run(edit self, line: Str, office: Office) -> Reply {
  now = hours.hour_of(Clock.now())
  match protocol.parse(line, office.coast, now) {
    :help => Reply { body: protocol.help(), status: "help" }
    :coast => Reply {
      body: listing.stretches(office.coast),
      status: office.coast.size().with_noun("stretch", "stretches"),
    }
    :select(wanted) => {
      selection = wanted.remaining(now)
      @selection = selection
      Reply { status: "selected {describe(selection, office.coast)}" }
    }
    :set(change) => @set(change, office.coast)
    :show => {
      selection = (@selection else fail Refusal.unselected).remaining(now)
      Reply {
        body: listing.values(database.state().draft, office.coast, selection),
        status: describe(selection, office.coast),
      }
    }
    :proof(until) => {
      span = draft.span_ahead(now, until, now)
      grid = database.state().draft.grid(office.coast, span)
      Reply { body: bulletin.full(grid, span, office), status: "proof" }
    }
  }
}

fn Session.set(self, change: Entry, coast: Coast) -> Reply {
  selection = @selection else fail Refusal.unselected
  changed = database.change(
    rules.no_caller(),
    (state, tx) => state.draft.set(coast, selection, change, hours.hour_of(tx.now)),
  )
  Reply { status: "set {describe(changed, coast)}" }
}

fn describe(selection: Selection, coast: Coast) -> Text {
  Selection { stretches, span } = selection
  "{coast.name(stretches)}, {hours.text(span.from)} until {hours.text(span.until)}"
}
