// The stored data. Rows are kept in memory, and each change is on disk before its response is sent.
import server/saved_state { Tx }
import server/store
import ./catalog { Catalog }
import ./decisions { Decisions }
import ./roles

pub type State { pub catalog: Catalog = Catalog(), pub decisions: Decisions = Decisions() }
pub State is store.Tables

pub const database = saved_state.Database<State>.new()

// What's true of all the stored rows together. A new server starts out so, and `State.rules`
// proves that every change keeps it so.
pub spec fn State.is_valid(self) -> Bool {
  @catalog.is_valid() and @decisions.agree_with(@catalog) and @decisions.is_tallied()
}

pub proof fn a_new_state_is_valid() { claim State {}.is_valid() }

// The most that an advertiser's or a stranger's change can do.
pub spec fn State.only_adds_uploads_to(self, before: State) -> Bool {
  identical(@decisions, before.decisions) and every id: Text {
    if before.catalog.bundles.row(id) is some(row) {
      identical(@catalog.bundles.row(id), some(row))
    }
  }
}

pub State is saved_state.Stored {
  keeps_members = true
  keeps_files = true

  // This runs after every change. If a rule is broken, nothing is saved. Each `proved require`
  // is proved for every route, which only works if it's written in this function.
  fn rules(before: State, after: State, edit tx: Tx) {
    uploads = after.catalog.rules_kept(before.catalog, tx)
    bundles_fixed = tx.keeps_rule("a bundle never changes", uploads.bundles_fixed)
    proved require bundles_fixed

    own_bundles = tx.keeps_rule("a bundle belongs to whoever uploaded it", uploads.own_bundles)
    proved require own_bundles

    // This one isn't proved, since it needs the library's digest of a file to agree with ours.
    tx.guard_rule("a bundle's files are stored", uploads.files_stored)

    files_kept =
      tx.keeps_rule("a file is stored under its digest, and never removed", uploads.files_kept)
    proved require files_kept

    decided = after.decisions.rules_kept(before.decisions, after.catalog, tx)
    by_reviewer = tx.keeps_rule("only reviewers make decisions", decided.by_reviewer)
    proved require by_reviewer

    by_another = tx.keeps_rule("nobody judges their own bundle", decided.by_another)
    proved require by_another

    tx.guard_rule("a verdict has exactly its bundle's files and advertiser", decided.matches_bundle)

    if not tx.skips_proof {
      proved require if before.is_valid() { after.is_valid() }
      proved require if before.decisions.is_upgraded() { after.decisions.is_upgraded() }
      proved require if before.decisions.is_upgraded() and tx.role < roles.reviewer {
        after.only_adds_uploads_to(before)
      }
    }
  }
}
