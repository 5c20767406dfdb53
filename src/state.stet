// The stored data. Rows are kept in memory, and each change is on disk before its response is sent.
import server/saved_state { Tx }
import server/store
import ./catalog { Catalog }
import ./decisions { Decisions }

pub type State { pub catalog: Catalog = Catalog(), pub decisions: Decisions = Decisions() }
pub State is store.Tables

pub const database = saved_state.Database<State>.new()

pub State is saved_state.Stored {
  keeps_members = true
  keeps_files = true

  // This runs after every change. If a rule is broken, nothing is saved.
  fn rules(before: State, after: State, edit tx: Tx) {
    after.catalog.check_rules(before.catalog, edit tx)
    after.decisions.check_rules(before.decisions, after.catalog, edit tx)
  }
}
