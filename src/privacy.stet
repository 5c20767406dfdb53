// Proves that asking for a bundle gives away nothing that the caller may not see, even by how it's
// refused. Nothing calls this code.
//
// Each proof takes any two states that agree on what the caller may see, and compares the replies.
import error
import ./advertising
import ./bundle { Bundle, Entry }
import ./quarantine { Status, status }
import ./serving
import ./state { State }

type Outcome<T> = replied(T) | refused(error.Error)

fn outcome<T>(reply: fn() -> T fails error.Error) -> Outcome<T> {
  :replied(reply() catch refusal { return :refused(refusal) })
}

// An advertiser may see their own bundle and its status, but not its score or evidence.
fn seen_by(state: State, viewer: Str, id: Str) -> (Bundle, Status)? {
  row = try state.catalog.bundles.get(id)
  if row.advertiser == viewer { (row, status(state.decisions, id, row)) } else { none }
}

pub fn advertisers_see_only_their_own(
  one: State,
  other: State,
  viewer: Str,
  id: Str,
) -> ProofOnly<Bool> fails nothing {
  claim result

  if seen_by(one, viewer, id) != seen_by(other, viewer, id) { return proof_only(true) }
  first = outcome(() => advertising.show_own(one, viewer, id))
  second = outcome(() => advertising.show_own(other, viewer, id))
  proof_only(identical(first, second))
}

// Anyone may see a served ad's files, but not its name or whose it is.
fn seen_by_anyone(state: State, id: Str) -> List<Entry>? {
  row = try state.catalog.bundles.get(id)
  if status(state.decisions, id, row) is :held | :condemned { none } else { row.entries }
}

pub fn strangers_see_only_served_files(one: State, other: State, id: Str) -> ProofOnly<Bool>
    fails nothing {
  claim result

  if seen_by_anyone(one, id) != seen_by_anyone(other, id) { return proof_only(true) }
  first = outcome(() => serving.show_ad(one, id))
  second = outcome(() => serving.show_ad(other, id))
  proof_only(identical(first, second))
}
