// What reviewers have decided: verdicts on bundles, and which files to trust.
//
// All that a verdict says about files is in its one row. The indexes and tallies follow the rows,
// so removing one reverses all of it.
import error
import server/saved_state { Tx }
import server/store
import ./bundle { Bundle, Digest }
import ./catalog { Catalog }
import ./proposal { Proposal }
import ./roles
import ./tally { Tally }
import ./verdict { JudgedFile, Reason, Ruling, Signoff, Verdict, Verdicts }
import ./weights { AdvertiserCount, FileFacts }

part decisions/rules, decisions/upgrading

spec fn counts_for(verdict: Verdict?, ruling: Ruling, digest: Digest, name: Text) -> Bool {
  verdict is some(given)
    and given.ruling == ruling
    and given.covers(digest)
    and given.advertiser == name
}

pub type Decisions {
  // The key is the bundle's id.
  pub readonly verdicts: Verdicts = store.Table(),
  pub readonly trusted: store.Table<Digest, Signoff> = store.Table(),
  condemned: Tally = Tally(),
  cleared: Tally = Tally(),
}

pub Decisions is store.Tables { may edit }

pub fn Decisions.new() -> Decisions { Decisions {} }

spec fn Decisions.tally_of(self, ruling: Ruling) -> Tally {
  if ruling is :condemned { @condemned } else { @cleared }
}

// The verdicts that a tally should count for this file and advertiser.
spec fn counted(
  verdicts: Verdicts,
  ruling: Ruling,
  digest: Digest,
  name: Text,
) -> SpecMap<Text, Verdict> {
  opaque

  claim every id: Text {
    result.has(id) == counts_for(verdicts.row(id), ruling, digest, name)
  }

  verdicts.contents().filter((_, verdict) => counts_for(verdict, ruling, digest, name))
}

// The tallies count exactly the standing verdicts that name an advertiser.
pub spec fn Decisions.is_tallied(self) -> Bool {
  every ruling: Ruling, digest: Digest, name: Text {
    @tally_of(ruling).bundles_with(digest, name) == counted(@verdicts, ruling, digest, name).size()
  }
}

fn Decisions.adjust_tally(edit self, verdict: Verdict, change: Int) {
  claim if verdict.files.all_distinct(file => file.digest) {
    every ruling: Ruling, digest: Digest, name: Text {
      @tally_of(ruling).bundles_with(digest, name)
        == (old self).tally_of(ruling).bundles_with(digest, name)
          + if counts_for(verdict, ruling, digest, name) { change } else { 0 }
    }
  }

  advertiser = verdict.advertiser else return
  digests = verdict.covered_digests()
  match verdict.ruling {
    :condemned => @condemned.adjust(advertiser, digests, change)
    :cleared => @cleared.adjust(advertiser, digests, change)
  }
}

spec fn repeats_no_file(verdict: Verdict?) -> Bool {
  if verdict is some(given) { given.files.all_distinct(file => file.digest) } else { true }
}

// Every edit to a verdict is made here, so that the tallies follow it.
fn Decisions.set_verdict(edit self, id: Str, verdict: Verdict?) {
  claim @verdicts.row(id) == verdict
  claim @verdicts.differs_only_at(old @verdicts, id) and identical(@trusted, old @trusted)
  claim if (old self).is_tallied()
      and repeats_no_file((old @verdicts).row(id))
      and repeats_no_file(verdict) {
    @is_tallied()
  }

  if @verdicts.get(id) is some(earlier) { @adjust_tally(earlier, -1) }
  if verdict is some(given) {
    @adjust_tally(given, 1)
    @verdicts.put(id, given)
  } else {
    @verdicts.remove(id)
  }

  prove every ruling: Ruling, digest: Digest, name: Text {
    counted(@verdicts, ruling, digest, name).without(id).size()
      == counted(old @verdicts, ruling, digest, name).without(id).size()
  } by {
    same_size(
      counted(@verdicts, ruling, digest, name).without(id),
      counted(old @verdicts, ruling, digest, name).without(id),
    )
  }
}

proof fn same_size(a: SpecMap<Text, Verdict>, b: SpecMap<Text, Verdict>) {
  require every id: Text { a.has(id) == b.has(id) }
  claim a.size() == b.size()
}

spec fn may_judge(reviewer: Str, uploads: Catalog, id: Str) -> Bool {
  uploads.bundles.row(id) is some(row) and row.advertiser != reviewer
}

fn find_to_judge(reviewer: Str, uploads: Catalog, id: Str) -> Bundle {
  judged = error.found(uploads.bundles.get(id))
  if judged.advertiser == reviewer { fail error.forbidden("you can't judge your own bundle") }
  judged
}

spec fn may_blame(proposal: Proposal, judged: Bundle) -> Bool {
  digests = proposal.blame else return true
  proposal.ruling is :condemned
    and digests.size > 0
    and every digest in digests { judged.has(digest) }
}

// Returns the blame as it's saved.
fn check_blame(proposal: Proposal, judged: Bundle) -> List<Digest> {
  claim succeeds == may_blame(proposal, judged)
  claim if succeeds {
    every digest: Digest {
      result.has(digest) == (proposal.blame is some(given) and given.has(digest))
    }
  }

  digests = proposal.blame else return []
  if proposal.ruling is not :condemned {
    fail error.bad_request("only a condemnation may have `blame`")
  }

  if digests.is_empty() { fail error.bad_request("`blame` can't be empty") }
  own = judged.digests()
  if not digests.all(digest => own.has(digest)) {
    fail error.bad_request("`blame` may only have this bundle's digests")
  }

  Set.of(digests).keys().sorted()
}

// Whether this is a condemnation that leaves out a file which the standing verdict blames.
spec fn drops_blame(proposal: Proposal, standing: Verdict?) -> Bool {
  proposal.ruling is :condemned
    and standing is some(earlier)
    and any digest in earlier.blame { not (proposal.blame is some(given) and given.has(digest)) }
}

spec fn Decisions.accepts(
  self,
  reviewer: Str,
  uploads: Catalog,
  id: Str,
  proposal: Proposal,
) -> Bool {
  may_judge(reviewer, uploads, id)
    and uploads.bundles.row(id) is some(row)
    and may_blame(proposal, row)
    and (proposal.replace or not drops_blame(proposal, @verdicts.row(id)))
}

// Gives a bundle a verdict in place of any that it had, or reverses that one.
pub fn Decisions.judge(edit self, tx: Tx, uploads: Catalog, id: Str, proposal: Proposal) {
  claim succeeds == (old self).accepts(tx.user_id, uploads, id, proposal)
  claim if succeeds {
    match proposal.ruling {
      :condemned => @verdicts.row(id)?.ruling is some(:condemned)
      :cleared => @verdicts.row(id)?.ruling is some(:cleared)
      :reversed => @verdicts.row(id) is none
    }
  }

  claim if succeeds and @verdicts.row(id) is some(saved) {
    saved.signoff == Signoff { reviewer: tx.user_id, at: tx.now, reason: proposal.reason }
  }

  claim @verdicts.differs_only_at(old @verdicts, id) and identical(@trusted, old @trusted)
  claim if fails { identical(self, old self) }

  // Condemning a bundle never stops a file being blamed, unless the reviewer says that it may.
  claim if proposal.ruling is :condemned and not proposal.replace {
    every digest: Digest {
      if (old self).blames(digest) { @blames(digest) }
    }
  }

  // The blame is just what was given, whatever it was before.
  claim if succeeds and @verdicts.row(id) is some(saved) {
    every digest: Digest {
      saved.blame.has(digest) == (proposal.blame is some(given) and given.has(digest))
    }
  }

  // A repeated ruling keeps its counts, and any other counts each of the bundle's files afresh.
  claim if succeeds and @verdicts.row(id) is some(saved) {
    if (old @verdicts).row(id) is some(earlier) and earlier.ruling == saved.ruling {
      saved.files == earlier.files
    } else {
      uploads.bundles.row(id) is some(row)
        and saved.lists_files_of(row)
        and every file in saved.files { file.advertisers == uploads.advertisers_with(file.digest) }
    }
  }

  verdict = @next_verdict(tx.user_id, tx.now, uploads, id, proposal)
  @set_verdict(id, verdict)
}

// Returns the verdict that the bundle would be left with, if any, or refuses the proposal.
fn Decisions.next_verdict(
  self,
  reviewer: Str,
  at: Moment,
  uploads: Catalog,
  id: Str,
  proposal: Proposal,
) -> Verdict? {
  judged = find_to_judge(reviewer, uploads, id)
  blame = check_blame(proposal, judged)
  ruling: Ruling = match proposal.ruling {
    :condemned => :condemned
    :cleared => :cleared
    :reversed => return none
  }

  standing = @verdicts.get(id)
  if ruling is :condemned and not proposal.replace and standing is some(earlier) {
    if not earlier.blame.all(digest => blame.has(digest)) {
      fail error.conflict(
        "that would drop a blamed file, so it needs `replace`",
        code: "drops_blame",
      )
    }
  }

  // Repeating a ruling keeps its counts, or it would release the copies that have come since.
  files = if standing is some(earlier) and earlier.ruling == ruling {
    earlier.files
  } else {
    judged.digests()
      .map(digest => JudgedFile { digest, advertisers: uploads.advertisers_with(digest) })
  }

  signoff = Signoff { reviewer, at, reason: proposal.reason }
  Verdict { ruling, signoff, files, advertiser: judged.advertiser, blame }
}

pub fn Decisions.reverse_verdict(edit self, tx: Tx, uploads: Catalog, id: Str) {
  claim succeeds == may_judge(tx.user_id, uploads, id)
  claim if succeeds { @verdicts.row(id) is none } else { identical(self, old self) }
  claim @verdicts.differs_only_at(old @verdicts, id) and identical(@trusted, old @trusted)

  @judge(tx, uploads, id, Proposal { ruling: :reversed })
}

// Returns the decisions as `judge` would leave them. The copy shares the tables' rows, so it's
// cheap.
pub fn Decisions.supposing(
  self,
  reviewer: Str,
  at: Moment,
  uploads: Catalog,
  id: Str,
  proposal: Proposal,
) -> Decisions {
  claim succeeds == @accepts(reviewer, uploads, id, proposal)

  var supposed = copy self
  supposed.set_verdict(id, @next_verdict(reviewer, at, uploads, id, proposal))
  supposed
}

// Nothing calls this. It proves that a preview starts from just what the real decision would leave.
pub fn supposing_matches_deciding(
  edit decided: Decisions,
  tx: Tx,
  uploads: Catalog,
  id: Str,
  proposal: Proposal,
) -> ProofOnly<Bool> {
  claim if succeeds { result }

  supposed = decided.supposing(tx.user_id, tx.now, uploads, id, proposal)
  if proposal.ruling is :reversed {
    decided.reverse_verdict(tx, uploads, id)
  } else {
    decided.judge(tx, uploads, id, proposal)
  }

  proof_only(identical(supposed, decided))
}

pub fn Decisions.trust(edit self, tx: Tx, digest: Digest, reason: Reason) {
  claim @trusted.row(digest) == Signoff { reviewer: tx.user_id, at: tx.now, reason }
  claim @trusted.differs_only_at(old @trusted, digest) and identical(@verdicts, old @verdicts)

  @trusted.put(digest, Signoff { reviewer: tx.user_id, at: tx.now, reason })
}

pub fn Decisions.stop_trusting(edit self, digest: Digest) {
  claim @trusted.row(digest) is none
  claim @trusted.differs_only_at(old @trusted, digest) and identical(@verdicts, old @verdicts)

  @trusted.remove(digest)
}

pub fn Decisions.ruling_on(self, id: Str) -> Ruling? {
  @verdicts.read(id, verdict => verdict.ruling)
}

pub spec fn Decisions.condemns(self, digest: Digest) -> Bool {
  any id: Text {
    @verdicts.row(id) is some(verdict) and verdict.condemns(digest)
  }
}

pub spec fn Decisions.blames(self, digest: Digest) -> Bool {
  any id: Text {
    @verdicts.row(id) is some(verdict) and verdict.blames(digest)
  }
}

pub fn Decisions.condemned_files(self) -> List<Digest> {
  claim result.all_distinct(digest => digest)
  claim every digest: Digest { result.has(digest) == @condemns(digest) }

  var files = Set<Digest>()
  for row in @verdicts.all_with_key(it => it.ruling, Ruling.condemned.name) {
    invariant every digest: Digest {
      if files.has(digest) { @condemns(digest) }
    }

    invariant every id: Text {
      if not _rest.rows_left().has(id)
          and @verdicts.row(id) is some(done)
          and done.ruling is :condemned {
        every digest: Digest {
          if done.covers(digest) { files.has(digest) }
        }
      }
    }

    files.extend(row.read(verdict => verdict.covered_digests()))
  }

  files.keys()
}

spec fn Decisions.condemns_with_count(self, digest: Digest, advertisers: Int) -> Bool {
  any id: Text {
    @verdicts.row(id) is some(verdict) and verdict.condemns_with_count(digest, advertisers)
  }
}

spec fn Decisions.clearance_count(self, digest: Digest) -> Int {
  @verdicts.contents().filter((_, verdict) => verdict.clears(digest)).size()
}

pub fn Decisions.cleared_bundles(self, digest: Digest) -> Int {
  // The store stops counting at 2^50.
  claim result == min(@clearance_count(digest), 1 << 50)

  @verdicts.count_by(it => it.cleared, digest)
}

pub fn Decisions.facts_about(self, digest: Digest) -> FileFacts {
  claim result.is_trusted == (@trusted.row(digest) is not none)
  claim result.is_blamed == @blames(digest)
  claim (result.advertisers_when_condemned is not none) == @condemns(digest)
  claim if result.advertisers_when_condemned is some(count) { @condemns_with_count(digest, count) }
  claim result.condemned_advertisers == @tally_of(:condemned).names_with(digest).size
  claim result.cleared_advertisers == @tally_of(:cleared).names_with(digest).size

  had = @fewest_advertisers_when_condemned(digest)
  FileFacts {
    is_trusted: @trusted.has(digest),
    // Most files aren't condemned, and serving those needs no lookup for blame.
    is_blamed: had is not none and @verdicts.count_by(it => it.blamed, digest) > 0,
    cleared_advertisers: @cleared.advertisers_with(digest),
    condemned_advertisers: @condemned.advertisers_with(digest),
    advertisers_when_condemned: had,
  }
}

// An advertiser counts once if any of their bundles with the file has that ruling now, without
// blame or blaming that file, and otherwise not at all. `State.rules` proves that every change
// keeps what this requires.
pub proof fn each_judged_advertiser_counts_once(
  uploads: Catalog,
  decided: Decisions,
  ruling: Ruling,
  digest: Digest,
  name: Text,
) {
  require decided.agree_with(uploads), decided.is_tallied(), decided.is_upgraded()
  claim if decided.tally_of(ruling).names_with(digest) returns names {
    names.all_distinct(each => each)
      and names.has(name) == any id: Text {
        decided.verdicts.row(id) is some(verdict)
          and verdict.ruling == ruling
          and (verdict.blame.is_empty() or verdict.blame.has(digest))
          and uploads.bundles.row(id) is some(row)
          and row.advertiser == name
          and row.has(digest)
      }
  }

  rows = counted(decided.verdicts, ruling, digest, name)
  prove if rows.size() > 0 { rows.has(rows.keys()[0]) }
}

// Taking the fewest means that one more condemnation never weakens the evidence.
//
// The store tells a proof nothing about a walk over an index whose `add_keys` has a loop. So this
// checks that the count is a standing condemnation's, and only tests show that it's the fewest.
fn Decisions.fewest_advertisers_when_condemned(self, digest: Digest) -> AdvertiserCount? {
  claim (result is not none) == @condemns(digest)
  claim if result is some(count) { @condemns_with_count(digest, count) }

  if @verdicts.count_by(it => it.condemned, digest) == 0 { return none }
  rarest = @verdicts.all_by(it => it.condemned_by_rarity).under(digest).first()
    else panic("a condemned file is in both indexes")
  fewest = rarest.walk_key().1
  if @verdicts.count_by(it => it.condemned_by_rarity, (digest, fewest)) == 0 {
    panic("the walk stays under this file")
  }

  // This names the condemnation that the claims say exists.
  spec sources = @verdicts.rows_with(it => it.condemned_by_rarity, (digest, fewest)).keys()
  prove @verdicts.row(sources[0]) is some(verdict) and verdict.condemns_with_count(digest, fewest)
  fewest
}
