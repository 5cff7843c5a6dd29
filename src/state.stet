// Everything that is saved.
import server/saved_state
import server/store
import ./draft { Draft }
import ./issued { Issued }

pub type State { pub draft: Draft = Draft.new(), pub issued: Issued = Issued.new() }

pub State is store.Tables

pub State is saved_state.Stored {
  fn rules(_before: State, _after: State, edit _tx: saved_state.Tx) {}
}

pub const database = saved_state.Database<State>.new()
