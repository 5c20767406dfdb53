// What the standing decisions say about a file.
part of decisions

pub spec fn Decisions.condemns(self, digest: Digest) -> Bool {
  any id: Text {
    @verdicts.row(id) is some(verdict) and verdict.condemns(digest)
  }
}

pub spec fn Decisions.blames(self, digest: Digest) -> Bool {
  any id: Text {
    @verdicts.row(id) is some(verdict) and verdict.blames(digest)
  }
}

pub fn Decisions.condemned_files(self) -> List<Digest> {
  claim result.all_distinct(digest => digest)
  claim every digest: Digest { result.has(digest) == @condemns(digest) }

  var files = Set<Digest>()
  for row in @verdicts.all_with_key(it => it.ruling, Ruling.condemned.name) {
    invariant every digest: Digest {
      if files.has(digest) { @condemns(digest) }
    }

    invariant every id: Text {
      if not _rest.rows_left().has(id)
          and @verdicts.row(id) is some(done)
          and done.ruling is :condemned {
        every digest: Digest {
          if done.covers(digest) { files.has(digest) }
        }
      }
    }

    files.extend(row.read(verdict => verdict.covered_digests()))
  }

  files.keys()
}

spec fn Decisions.condemns_with_count(self, digest: Digest, advertisers: Int) -> Bool {
  any id: Text {
    @verdicts.row(id) is some(verdict) and verdict.condemns_with_count(digest, advertisers)
  }
}

spec fn Decisions.clearance_count(self, digest: Digest) -> Int {
  @verdicts.contents().filter((_, verdict) => verdict.clears(digest)).size()
}

pub fn Decisions.cleared_bundles(self, digest: Digest) -> Int {
  // The store stops counting at 2^50.
  claim result == min(@clearance_count(digest), 1 << 50)

  @verdicts.count_by(it => it.cleared, digest)
}

pub fn Decisions.facts_about(self, digest: Digest) -> FileFacts {
  claim result.is_trusted == (@trusted.row(digest) is not none)
  claim result.is_blamed == @blames(digest)
  claim (result.advertisers_when_condemned is not none) == @condemns(digest)
  claim if result.advertisers_when_condemned is some(count) { @condemns_with_count(digest, count) }
  claim result.condemned_advertisers == @tally_of(:condemned).names_with(digest).size
  claim result.cleared_advertisers == @tally_of(:cleared).names_with(digest).size

  had = @fewest_advertisers_when_condemned(digest)
  FileFacts {
    is_trusted: @trusted.has(digest),
    // Most files aren't condemned, and serving those needs no lookup for blame.
    is_blamed: had is not none and @verdicts.count_by(it => it.blamed, digest) > 0,
    cleared_advertisers: @cleared.advertisers_with(digest),
    condemned_advertisers: @condemned.advertisers_with(digest),
    advertisers_when_condemned: had,
  }
}

// Taking the fewest means that one more condemnation never weakens the evidence.
//
// The store tells a proof nothing about a walk over an index whose `add_keys` has a loop. So this
// checks that the count is a standing condemnation's, and only tests show that it's the fewest.
fn Decisions.fewest_advertisers_when_condemned(self, digest: Digest) -> AdvertiserCount? {
  claim (result is not none) == @condemns(digest)
  claim if result is some(count) { @condemns_with_count(digest, count) }

  if @verdicts.count_by(it => it.condemned, digest) == 0 { return none }
  rarest = @verdicts.all_by(it => it.condemned_by_rarity).under(digest).first()
    else panic("a condemned file is in both indexes")
  fewest = rarest.walk_key().1
  if @verdicts.count_by(it => it.condemned_by_rarity, (digest, fewest)) == 0 {
    panic("the walk stays under this file")
  }

  // This names the condemnation that the claims say exists.
  spec sources = @verdicts.rows_with(it => it.condemned_by_rarity, (digest, fewest)).keys()
  prove @verdicts.row(sources[0]) is some(verdict) and verdict.condemns_with_count(digest, fewest)
  fewest
}
