// A reviewer's verdict on one bundle, and the indexes that find it by its files.
import json { Json }
import server/store
import ./bundle { Bundle, Digest }
import ./weights { AdvertiserCount }

pub type Ruling = condemned | cleared
pub type Reason = Text where it.size <= 2_000

// Who made a decision, when and why.
pub data Signoff { reviewer: Text, at: Moment, reason: Reason }
pub Signoff is Json

// One of a judged bundle's files, and how many advertisers had it at the time. The count is saved
// so that a banned ad can't weaken this verdict by coming back under many accounts.
pub data JudgedFile { digest: Digest, advertisers: AdvertiserCount }

pub data Verdict {
  ruling: Ruling,
  signoff: Signoff,
  files: List<JudgedFile>,
  // Whose bundle it is. It's none if the verdict was saved before there were tallies, and isn't in
  // one yet.
  advertiser: Text?,
  // The files that a condemnation blames, in ascending order. It then says nothing about the rest,
  // but `files` keeps their counts, in case it's repeated with other blame or none.
  blame: List<Digest> = [],
}

spec fn Verdict.lists(self, digest: Digest) -> Bool {
  any file in @files { file.digest == digest }
}

pub spec fn Verdict.lists_files_of(self, judged: Bundle) -> Bool {
  @files.all_distinct(file => file.digest)
    and every digest: Digest { @lists(digest) == judged.has(digest) }
}

pub spec fn Verdict.covers(self, digest: Digest) -> Bool {
  @lists(digest) and (@blame.is_empty() or @blame.has(digest))
}

fn Verdict.leaves_out(self, digest: Digest) -> Bool {
  not @blame.is_empty() and not @blame.has(digest)
}

pub fn Verdict.covered_digests(self) -> List<Digest> {
  claim every digest: Digest { result.has(digest) == @covers(digest) }
  claim if @files.all_distinct(file => file.digest) { result.all_distinct(digest => digest) }

  var digests = @files.map(file => file.digest)
  digests.retain(digest => not @leaves_out(digest))
  digests
}

pub spec fn Verdict.condemns(self, digest: Digest) -> Bool {
  @ruling is :condemned and @covers(digest)
}

pub spec fn Verdict.blames(self, digest: Digest) -> Bool {
  @condemns(digest) and @blame.has(digest)
}

pub spec fn Verdict.clears(self, digest: Digest) -> Bool { @ruling is :cleared and @lists(digest) }

pub spec fn Verdict.condemns_with_count(self, digest: Digest, advertisers: Int) -> Bool {
  @condemns(digest)
    and any file in @files { file.digest == digest and file.advertisers == advertisers }
}

pub data VerdictIndexes {
  ruling: store.Index<Text>,
  condemned: store.Index<Digest>,
  cleared: store.Index<Digest>,
  condemned_by_rarity: store.Index<(Digest, AdvertiserCount)>,
  blamed: store.Index<Digest>,
  blamed_by_rarity: store.Index<(Digest, AdvertiserCount)>,
}

pub VerdictIndexes is store.Indexes<Text, Verdict> {
  fn add_keys(edit self, _id: Text, verdict: Verdict) {
    claim every name: Text {
      @ruling.has(name) == ((old @ruling).has(name) or name == verdict.ruling.name)
    }

    claim every digest: Digest {
      @condemned.has(digest) == ((old @condemned).has(digest) or verdict.condemns(digest))
    }

    claim every digest: Digest {
      @cleared.has(digest) == ((old @cleared).has(digest) or verdict.clears(digest))
    }

    claim every key: (Digest, AdvertiserCount) {
      @condemned_by_rarity.has(key)
        == ((old @condemned_by_rarity).has(key) or verdict.condemns_with_count(key.0, key.1))
    }

    claim every digest: Digest {
      @blamed.has(digest) == ((old @blamed).has(digest) or verdict.blames(digest))
    }

    @ruling.add(verdict.ruling.name)
    for at, file in verdict.files {
      invariant every digest: Digest {
        is_done = any done in verdict.files[..at] { done.digest == digest }
        @blamed.has(digest) == ((old @blamed).has(digest) or (is_done and verdict.blames(digest)))
      }

      match verdict.ruling {
        :condemned => if not verdict.leaves_out(file.digest) {
          @condemned.add(file.digest)
          @condemned_by_rarity.add((file.digest, file.advertisers))
          if verdict.blame.has(file.digest) {
            @blamed.add(file.digest)
            @blamed_by_rarity.add((file.digest, file.advertisers))
          }
        }
        :cleared => @cleared.add(file.digest)
      }
    }
  }
}

pub type Verdicts = store.Table<Text, Verdict, store.InMemory, VerdictIndexes>
