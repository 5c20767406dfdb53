// Gives, reverses and previews verdicts, and says which are refused.
part of decisions

spec fn may_judge(reviewer: Str, uploads: Catalog, id: Str) -> Bool {
  uploads.bundles.row(id) is some(row) and row.advertiser != reviewer
}

fn find_to_judge(reviewer: Str, uploads: Catalog, id: Str) -> Bundle {
  judged = error.found(uploads.bundles.get(id))
  if judged.advertiser == reviewer { fail error.forbidden("you can't judge your own bundle") }
  judged
}

spec fn may_blame(proposal: Proposal, judged: Bundle) -> Bool {
  digests = proposal.blame else return true
  proposal.ruling is :condemned
    and digests.size > 0
    and every digest in digests { judged.has(digest) }
}

// Returns the blame as it's saved.
fn check_blame(proposal: Proposal, judged: Bundle) -> List<Digest> {
  claim succeeds == may_blame(proposal, judged)
  claim if succeeds {
    every digest: Digest {
      result.has(digest) == (proposal.blame is some(given) and given.has(digest))
    }
  }

  digests = proposal.blame else return []
  if proposal.ruling is not :condemned {
    fail error.bad_request("only a condemnation may have `blame`")
  }

  if digests.is_empty() { fail error.bad_request("`blame` can't be empty") }
  own = judged.digests()
  if not digests.all(digest => own.has(digest)) {
    fail error.bad_request("`blame` may only have this bundle's digests")
  }

  Set.of(digests).keys().sorted()
}

// Whether this is a condemnation that leaves out a file which the standing verdict blames.
spec fn drops_blame(proposal: Proposal, standing: Verdict?) -> Bool {
  proposal.ruling is :condemned
    and standing is some(earlier)
    and any digest in earlier.blame { not (proposal.blame is some(given) and given.has(digest)) }
}

spec fn Decisions.accepts(
  self,
  reviewer: Str,
  uploads: Catalog,
  id: Str,
  proposal: Proposal,
) -> Bool {
  may_judge(reviewer, uploads, id)
    and uploads.bundles.row(id) is some(row)
    and may_blame(proposal, row)
    and (proposal.replace or not drops_blame(proposal, @verdicts.row(id)))
}

// Gives a bundle a verdict in place of any that it had, or reverses that one.
pub fn Decisions.judge(edit self, tx: Tx, uploads: Catalog, id: Str, proposal: Proposal) {
  claim succeeds == (old self).accepts(tx.user_id, uploads, id, proposal)
  claim if succeeds {
    match proposal.ruling {
      :condemned => @verdicts.row(id)?.ruling is some(:condemned)
      :cleared => @verdicts.row(id)?.ruling is some(:cleared)
      :reversed => @verdicts.row(id) is none
    }
  }

  claim if succeeds and @verdicts.row(id) is some(saved) {
    saved.signoff == Signoff { reviewer: tx.user_id, at: tx.now, reason: proposal.reason }
  }

  claim @verdicts.differs_only_at(old @verdicts, id) and identical(@trusted, old @trusted)
  claim if fails { identical(self, old self) }

  // Condemning a bundle never stops a file being blamed, unless the reviewer says that it may.
  claim if proposal.ruling is :condemned and not proposal.replace {
    every digest: Digest {
      if (old self).blames(digest) { @blames(digest) }
    }
  }

  // The blame is just what was given, whatever it was before.
  claim if succeeds and @verdicts.row(id) is some(saved) {
    every digest: Digest {
      saved.blame.has(digest) == (proposal.blame is some(given) and given.has(digest))
    }
  }

  // A repeated ruling keeps its counts, and any other counts each of the bundle's files afresh.
  claim if succeeds and @verdicts.row(id) is some(saved) {
    if (old @verdicts).row(id) is some(earlier) and earlier.ruling == saved.ruling {
      saved.files == earlier.files
    } else {
      uploads.bundles.row(id) is some(row)
        and saved.lists_files_of(row)
        and every file in saved.files { file.advertisers == uploads.advertisers_with(file.digest) }
    }
  }

  verdict = @next_verdict(tx.user_id, tx.now, uploads, id, proposal)
  @set_verdict(id, verdict)
}

// Returns the verdict that the bundle would be left with, if any, or refuses the proposal.
fn Decisions.next_verdict(
  self,
  reviewer: Str,
  at: Moment,
  uploads: Catalog,
  id: Str,
  proposal: Proposal,
) -> Verdict? {
  judged = find_to_judge(reviewer, uploads, id)
  blame = check_blame(proposal, judged)
  ruling: Ruling = match proposal.ruling {
    :condemned => :condemned
    :cleared => :cleared
    :reversed => return none
  }

  standing = @verdicts.get(id)
  if ruling is :condemned and not proposal.replace and standing is some(earlier) {
    if not earlier.blame.all(digest => blame.has(digest)) {
      fail error.conflict(
        "that would drop a blamed file, so it needs `replace`",
        code: "drops_blame",
      )
    }
  }

  // Repeating a ruling keeps its counts, or it would release the copies that have come since.
  files = if standing is some(earlier) and earlier.ruling == ruling {
    earlier.files
  } else {
    judged.digests()
      .map(digest => JudgedFile { digest, advertisers: uploads.advertisers_with(digest) })
  }

  signoff = Signoff { reviewer, at, reason: proposal.reason }
  Verdict { ruling, signoff, files, advertiser: judged.advertiser, blame }
}

pub fn Decisions.reverse_verdict(edit self, tx: Tx, uploads: Catalog, id: Str) {
  claim succeeds == may_judge(tx.user_id, uploads, id)
  claim if succeeds { @verdicts.row(id) is none } else { identical(self, old self) }
  claim @verdicts.differs_only_at(old @verdicts, id) and identical(@trusted, old @trusted)

  @judge(tx, uploads, id, Proposal { ruling: :reversed })
}

// Returns the decisions as `judge` would leave them. The copy shares the tables' rows, so it's
// cheap.
pub fn Decisions.supposing(
  self,
  reviewer: Str,
  at: Moment,
  uploads: Catalog,
  id: Str,
  proposal: Proposal,
) -> Decisions {
  claim succeeds == @accepts(reviewer, uploads, id, proposal)

  var supposed = copy self
  supposed.set_verdict(id, @next_verdict(reviewer, at, uploads, id, proposal))
  supposed
}

// Nothing calls this. It proves that a preview starts from just what the real decision would leave.
pub fn supposing_matches_deciding(
  edit decided: Decisions,
  tx: Tx,
  uploads: Catalog,
  id: Str,
  proposal: Proposal,
) -> ProofOnly<Bool> {
  claim if succeeds { result }

  supposed = decided.supposing(tx.user_id, tx.now, uploads, id, proposal)
  if proposal.ruling is :reversed {
    decided.reverse_verdict(tx, uploads, id)
  } else {
    decided.judge(tx, uploads, id, proposal)
  }

  proof_only(identical(supposed, decided))
}
