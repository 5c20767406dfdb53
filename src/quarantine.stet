// Decides which bundles are held.
//
// A hold is never saved. It's worked out from the reviewers' standing decisions each time, so it
// can't outlive its evidence or become evidence itself, and a verdict takes the same time to save
// however many bundles it affects.
import ./bundle { Bundle }
import ./decisions { Decisions }
import ./weights { hold_threshold, weight }

pub table Status | is_served: Bool {
  unreviewed     | true
  held           | false
  cleared        | true
  condemned      | false
}

// This is a sum and not a share of the bundle, so padding a bundle with other files doesn't help
// it.
pub fn score(decided: Decisions, scored: Bundle) -> Int {
  scored.digests().sum(digest => Int(weight(decided.facts_about(digest))))
}

pub fn status(decided: Decisions, id: Str, scored: Bundle) -> Status {
  match decided.ruling_on(id) {
    some(:condemned) => :condemned
    some(:cleared) => :cleared
    none => if score(decided, scored) >= hold_threshold { :held } else { :unreviewed }
  }
}
