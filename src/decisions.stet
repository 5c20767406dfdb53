// What reviewers have decided: verdicts on bundles, and which files to trust.
//
// All that a verdict says about files is in its one row. The indexes and tallies follow the rows,
// so removing one reverses all of it. This file makes every edit to the tables, and its parts in
// src/decisions/ have the rest.
import error
import server/saved_state { Tx }
import server/store
import ./bundle { Bundle, Digest }
import ./catalog { Catalog }
import ./proposal { Proposal }
import ./roles
import ./tally { Tally }
import ./verdict { JudgedFile, Reason, Ruling, Signoff, Verdict, Verdicts }
import ./weights { AdvertiserCount, FileFacts }

part decisions/facts
part decisions/judging
part decisions/rules
part decisions/tally_proofs
part decisions/upgrading

pub type Decisions {
  // The key is the bundle's id.
  pub readonly verdicts: Verdicts = store.Table(),
  pub readonly trusted: store.Table<Digest, Signoff> = store.Table(),
  condemned: Tally = Tally(),
  cleared: Tally = Tally(),
}

pub Decisions is store.Tables { may edit }

pub fn Decisions.new() -> Decisions { Decisions {} }

// Every edit to a verdict is made here, so that the tallies follow it.
fn Decisions.set_verdict(edit self, id: Str, verdict: Verdict?) {
  claim @verdicts.row(id) == verdict
  claim @verdicts.differs_only_at(old @verdicts, id) and identical(@trusted, old @trusted)
  claim if (old self).is_tallied()
      and repeats_no_file((old @verdicts).row(id))
      and repeats_no_file(verdict) {
    @is_tallied()
  }

  if @verdicts.get(id) is some(earlier) { @adjust_tally(earlier, -1) }
  if verdict is some(given) {
    @adjust_tally(given, 1)
    @verdicts.put(id, given)
  } else {
    @verdicts.remove(id)
  }

  prove every ruling: Ruling, digest: Digest, name: Text {
    counted(@verdicts, ruling, digest, name).without(id).size()
      == counted(old @verdicts, ruling, digest, name).without(id).size()
  } by {
    same_size(
      counted(@verdicts, ruling, digest, name).without(id),
      counted(old @verdicts, ruling, digest, name).without(id),
    )
  }
}

fn Decisions.adjust_tally(edit self, verdict: Verdict, change: Int) {
  claim if verdict.files.all_distinct(file => file.digest) {
    every ruling: Ruling, digest: Digest, name: Text {
      @tally_of(ruling).bundles_with(digest, name)
        == (old self).tally_of(ruling).bundles_with(digest, name)
          + if counts_for(verdict, ruling, digest, name) { change } else { 0 }
    }
  }

  advertiser = verdict.advertiser else return
  digests = verdict.covered_digests()
  match verdict.ruling {
    :condemned => @condemned.adjust(advertiser, digests, change)
    :cleared => @cleared.adjust(advertiser, digests, change)
  }
}

pub fn Decisions.trust(edit self, tx: Tx, digest: Digest, reason: Reason) {
  claim @trusted.row(digest) == Signoff { reviewer: tx.user_id, at: tx.now, reason }
  claim @trusted.differs_only_at(old @trusted, digest) and identical(@verdicts, old @verdicts)

  @trusted.put(digest, Signoff { reviewer: tx.user_id, at: tx.now, reason })
}

pub fn Decisions.stop_trusting(edit self, digest: Digest) {
  claim @trusted.row(digest) is none
  claim @trusted.differs_only_at(old @trusted, digest) and identical(@verdicts, old @verdicts)

  @trusted.remove(digest)
}

pub fn Decisions.ruling_on(self, id: Str) -> Ruling? {
  @verdicts.read(id, verdict => verdict.ruling)
}
