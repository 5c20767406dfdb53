// What a reviewer asks for, as it comes in a request's body.
import json { Json }
import ./bundle { Digest }
import ./verdict { Reason, Ruling }

pub type ProposedRuling = condemned | cleared | reversed

// A decision on one bundle, to be made or previewed.
pub data Proposal<R = ProposedRuling> {
  ruling: R,
  reason: Reason = "",
  blame: List<Digest>? = none,
  replace: Bool = false,  // Whether a condemnation may drop files from the standing blame.
}

pub Proposal<R: Json> is Json

table proposed(ruling: Ruling) -> ProposedRuling {
  :condemned => :condemned
  :cleared   => :cleared
}

// The route that gives verdicts reads a `Proposal<Ruling>`, since it mustn't take `reversed`.
pub fn from_verdict(given: Proposal<Ruling>) -> Proposal {
  // A new field won't compile until it's listed here.
  Proposal { ruling, reason, blame, replace } = given
  Proposal { ruling: proposed(ruling), reason, blame, replace }
}

// A decision on a file needs no more than this.
pub data Grounds is Json { reason: Reason = "" }
