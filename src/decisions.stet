// What reviewers have decided: verdicts on bundles, and which files to trust.
//
// All that a verdict says about files is in its one row. The indexes and tallies follow the rows,
// so removing one reverses all of it.
import error
import server/saved_state { Tx }
import server/store
import ./bundle { Bundle, Digest }
import ./catalog { Catalog }
import ./proposal { Proposal }
import ./roles
import ./tally { Tally }
import ./verdict { JudgedFile, Reason, Ruling, Signoff, Verdict, Verdicts }
import ./weights { AdvertiserCount, FileFacts }

part decisions/judging, decisions/rules, decisions/upgrading

spec fn counts_for(verdict: Verdict?, ruling: Ruling, digest: Digest, name: Text) -> Bool {
  verdict is some(given)
    and given.ruling == ruling
    and given.covers(digest)
    and given.advertiser == name
}

pub type Decisions {
  // The key is the bundle's id.
  pub readonly verdicts: Verdicts = store.Table(),
  pub readonly trusted: store.Table<Digest, Signoff> = store.Table(),
  condemned: Tally = Tally(),
  cleared: Tally = Tally(),
}

pub Decisions is store.Tables { may edit }

pub fn Decisions.new() -> Decisions { Decisions {} }

spec fn Decisions.tally_of(self, ruling: Ruling) -> Tally {
  if ruling is :condemned { @condemned } else { @cleared }
}

// The verdicts that a tally should count for this file and advertiser.
spec fn counted(
  verdicts: Verdicts,
  ruling: Ruling,
  digest: Digest,
  name: Text,
) -> SpecMap<Text, Verdict> {
  opaque

  claim every id: Text {
    result.has(id) == counts_for(verdicts.row(id), ruling, digest, name)
  }

  verdicts.contents().filter((_, verdict) => counts_for(verdict, ruling, digest, name))
}

// The tallies count exactly the standing verdicts that name an advertiser.
pub spec fn Decisions.is_tallied(self) -> Bool {
  every ruling: Ruling, digest: Digest, name: Text {
    @tally_of(ruling).bundles_with(digest, name) == counted(@verdicts, ruling, digest, name).size()
  }
}

fn Decisions.adjust_tally(edit self, verdict: Verdict, change: Int) {
  claim if verdict.files.all_distinct(file => file.digest) {
    every ruling: Ruling, digest: Digest, name: Text {
      @tally_of(ruling).bundles_with(digest, name)
        == (old self).tally_of(ruling).bundles_with(digest, name)
          + if counts_for(verdict, ruling, digest, name) { change } else { 0 }
    }
  }

  advertiser = verdict.advertiser else return
  digests = verdict.covered_digests()
  match verdict.ruling {
    :condemned => @condemned.adjust(advertiser, digests, change)
    :cleared => @cleared.adjust(advertiser, digests, change)
  }
}

spec fn repeats_no_file(verdict: Verdict?) -> Bool {
  if verdict is some(given) { given.files.all_distinct(file => file.digest) } else { true }
}

// Every edit to a verdict is made here, so that the tallies follow it.
fn Decisions.set_verdict(edit self, id: Str, verdict: Verdict?) {
  claim @verdicts.row(id) == verdict
  claim @verdicts.differs_only_at(old @verdicts, id) and identical(@trusted, old @trusted)
  claim if (old self).is_tallied()
      and repeats_no_file((old @verdicts).row(id))
      and repeats_no_file(verdict) {
    @is_tallied()
  }

  if @verdicts.get(id) is some(earlier) { @adjust_tally(earlier, -1) }
  if verdict is some(given) {
    @adjust_tally(given, 1)
    @verdicts.put(id, given)
  } else {
    @verdicts.remove(id)
  }

  prove every ruling: Ruling, digest: Digest, name: Text {
    counted(@verdicts, ruling, digest, name).without(id).size()
      == counted(old @verdicts, ruling, digest, name).without(id).size()
  } by {
    same_size(
      counted(@verdicts, ruling, digest, name).without(id),
      counted(old @verdicts, ruling, digest, name).without(id),
    )
  }
}

proof fn same_size(a: SpecMap<Text, Verdict>, b: SpecMap<Text, Verdict>) {
  require every id: Text { a.has(id) == b.has(id) }
  claim a.size() == b.size()
}

pub fn Decisions.trust(edit self, tx: Tx, digest: Digest, reason: Reason) {
  claim @trusted.row(digest) == Signoff { reviewer: tx.user_id, at: tx.now, reason }
  claim @trusted.differs_only_at(old @trusted, digest) and identical(@verdicts, old @verdicts)

  @trusted.put(digest, Signoff { reviewer: tx.user_id, at: tx.now, reason })
}

pub fn Decisions.stop_trusting(edit self, digest: Digest) {
  claim @trusted.row(digest) is none
  claim @trusted.differs_only_at(old @trusted, digest) and identical(@verdicts, old @verdicts)

  @trusted.remove(digest)
}

pub fn Decisions.ruling_on(self, id: Str) -> Ruling? {
  @verdicts.read(id, verdict => verdict.ruling)
}

pub spec fn Decisions.condemns(self, digest: Digest) -> Bool {
  any id: Text {
    @verdicts.row(id) is some(verdict) and verdict.condemns(digest)
  }
}

pub spec fn Decisions.blames(self, digest: Digest) -> Bool {
  any id: Text {
    @verdicts.row(id) is some(verdict) and verdict.blames(digest)
  }
}

pub fn Decisions.condemned_files(self) -> List<Digest> {
  claim result.all_distinct(digest => digest)
  claim every digest: Digest { result.has(digest) == @condemns(digest) }

  var files = Set<Digest>()
  for row in @verdicts.all_with_key(it => it.ruling, Ruling.condemned.name) {
    invariant every digest: Digest {
      if files.has(digest) { @condemns(digest) }
    }

    invariant every id: Text {
      if not _rest.rows_left().has(id)
          and @verdicts.row(id) is some(done)
          and done.ruling is :condemned {
        every digest: Digest {
          if done.covers(digest) { files.has(digest) }
        }
      }
    }

    files.extend(row.read(verdict => verdict.covered_digests()))
  }

  files.keys()
}

spec fn Decisions.condemns_with_count(self, digest: Digest, advertisers: Int) -> Bool {
  any id: Text {
    @verdicts.row(id) is some(verdict) and verdict.condemns_with_count(digest, advertisers)
  }
}

spec fn Decisions.clearance_count(self, digest: Digest) -> Int {
  @verdicts.contents().filter((_, verdict) => verdict.clears(digest)).size()
}

pub fn Decisions.cleared_bundles(self, digest: Digest) -> Int {
  // The store stops counting at 2^50.
  claim result == min(@clearance_count(digest), 1 << 50)

  @verdicts.count_by(it => it.cleared, digest)
}

pub fn Decisions.facts_about(self, digest: Digest) -> FileFacts {
  claim result.is_trusted == (@trusted.row(digest) is not none)
  claim result.is_blamed == @blames(digest)
  claim (result.advertisers_when_condemned is not none) == @condemns(digest)
  claim if result.advertisers_when_condemned is some(count) { @condemns_with_count(digest, count) }
  claim result.condemned_advertisers == @tally_of(:condemned).names_with(digest).size
  claim result.cleared_advertisers == @tally_of(:cleared).names_with(digest).size

  had = @fewest_advertisers_when_condemned(digest)
  FileFacts {
    is_trusted: @trusted.has(digest),
    // Most files aren't condemned, and serving those needs no lookup for blame.
    is_blamed: had is not none and @verdicts.count_by(it => it.blamed, digest) > 0,
    cleared_advertisers: @cleared.advertisers_with(digest),
    condemned_advertisers: @condemned.advertisers_with(digest),
    advertisers_when_condemned: had,
  }
}

// An advertiser counts once if any of their bundles with the file has that ruling now, without
// blame or blaming that file, and otherwise not at all. `State.rules` proves that every change
// keeps what this requires.
pub proof fn each_judged_advertiser_counts_once(
  uploads: Catalog,
  decided: Decisions,
  ruling: Ruling,
  digest: Digest,
  name: Text,
) {
  require decided.agree_with(uploads), decided.is_tallied(), decided.is_upgraded()
  claim if decided.tally_of(ruling).names_with(digest) returns names {
    names.all_distinct(each => each)
      and names.has(name) == any id: Text {
        decided.verdicts.row(id) is some(verdict)
          and verdict.ruling == ruling
          and (verdict.blame.is_empty() or verdict.blame.has(digest))
          and uploads.bundles.row(id) is some(row)
          and row.advertiser == name
          and row.has(digest)
      }
  }

  rows = counted(decided.verdicts, ruling, digest, name)
  prove if rows.size() > 0 { rows.has(rows.keys()[0]) }
}

// Taking the fewest means that one more condemnation never weakens the evidence.
//
// The store tells a proof nothing about a walk over an index whose `add_keys` has a loop. So this
// checks that the count is a standing condemnation's, and only tests show that it's the fewest.
fn Decisions.fewest_advertisers_when_condemned(self, digest: Digest) -> AdvertiserCount? {
  claim (result is not none) == @condemns(digest)
  claim if result is some(count) { @condemns_with_count(digest, count) }

  if @verdicts.count_by(it => it.condemned, digest) == 0 { return none }
  rarest = @verdicts.all_by(it => it.condemned_by_rarity).under(digest).first()
    else panic("a condemned file is in both indexes")
  fewest = rarest.walk_key().1
  if @verdicts.count_by(it => it.condemned_by_rarity, (digest, fewest)) == 0 {
    panic("the walk stays under this file")
  }

  // This names the condemnation that the claims say exists.
  spec sources = @verdicts.rows_with(it => it.condemned_by_rarity, (digest, fewest)).keys()
  prove @verdicts.row(sources[0]) is some(verdict) and verdict.condemns_with_count(digest, fewest)
  fewest
}
