// Decides which bundles are held.
//
// A hold is never saved. It's worked out from the reviewers' standing decisions each time, so it
// can't outlive its evidence or become evidence itself, and a verdict takes the same time to save
// however many bundles it affects.
import ./bundle { Bundle, Digest }
import ./catalog { Catalog }
import ./decisions { Decisions }
import ./weights { Weight, hold_threshold, weight }

pub table Status | is_served: Bool {
  unreviewed     | true
  held           | false
  cleared        | true
  condemned      | false
}

spec fn may_count(decided: Decisions, digest: Digest) -> Bool {
  decided.condemns(digest) and decided.trusted.row(digest) is none
}

// To a proof, this is none if the call would panic. So a claim can add it up over any files.
fn known_weight(decided: Decisions, digest: Digest) -> Weight? {
  weight(decided.facts_about(digest))
}

// A file's weight, for claims. Each function that works out a weight is proved to agree with it.
pub spec fn file_weight(decided: Decisions, digest: Digest) -> Int {
  opaque

  claim result >= 0
  claim result == 0 or may_count(decided, digest)

  known_weight(decided, digest) else 0
}

pub fn weigh(decided: Decisions, digest: Digest) -> Weight {
  claim result == file_weight(decided, digest)
  claim if decided.blames(digest) and decided.trusted.row(digest) is none { result == 100 }

  weight(decided.facts_about(digest))
}

// This is a sum and not a share of the bundle, so padding a bundle with other files doesn't help
// it.
pub fn score(decided: Decisions, scored: Bundle) -> Int {
  claim result == scored.digests().sum(digest => {
    if may_count(decided, digest) { Int(weight(decided.facts_about(digest))) } else { 0 }
  })

  claim result == scored.digests().sum(digest => file_weight(decided, digest))
  claim every entry in scored.entries { result >= weight(decided.facts_about(entry.digest)) }
  claim if result > 0 {
    any entry in scored.entries { may_count(decided, entry.digest) }
  }

  scored.digests().sum(digest => Int(weight(decided.facts_about(digest))))
}

pub fn status(decided: Decisions, id: Str, scored: Bundle) -> Status {
  // A hold takes an untrusted file from a condemned bundle, whatever else is held.
  claim if result is :held {
    any entry in scored.entries { may_count(decided, entry.digest) }
  }

  // One blamed file is enough, however many advertisers have it and whatever is cleared.
  claim every entry in scored.entries {
    if decided.blames(entry.digest) and decided.trusted.row(entry.digest) is none {
      result is :held or decided.verdicts.row(id) is not none
    }
  }

  claim (result is :held) == (decided.verdicts.row(id) is none and score(decided, scored) >= 50)
  claim (result is :condemned) == (decided.verdicts.row(id)?.ruling is some(:condemned))
  claim (result is :cleared) == (decided.verdicts.row(id)?.ruling is some(:cleared))

  match decided.ruling_on(id) {
    some(:condemned) => :condemned
    some(:cleared) => :cleared
    none => if score(decided, scored) >= hold_threshold { :held } else { :unreviewed }
  }
}

// If that condemnation has blame, the held bundle has one of the blamed files.
// `State.is_valid` includes what this requires, so it's true of every state that's saved.
pub proof fn a_hold_comes_from_a_condemned_bundle(
  uploads: Catalog,
  decided: Decisions,
  id: Text,
  held: Bundle,
) {
  require decided.agree_with(uploads)
  claim if status(decided, id, held) is :held {
    any source_id: Text {
      uploads.bundles.row(source_id) is some(source)
        and decided.verdicts.row(source_id) is some(verdict)
        and verdict.ruling is :condemned
        and any entry in held.entries {
          source.has(entry.digest)
            and decided.trusted.row(entry.digest) is none
            and (verdict.blame.is_empty() or verdict.blame.has(entry.digest))
        }
    }
  }
}
