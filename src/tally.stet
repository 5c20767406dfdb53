// Counts the different advertisers who have a file in some group of bundles, without visiting the
// bundles. An index can't, since it counts rows.
import server/store
import ./bundle { Digest }

type BundleCount = Int where it >= 1

pub type Tally {
  bundles: store.Table<(Digest, Text), BundleCount> = store.Table(),  // by file and advertiser
}

pub Tally is store.Tables { may edit }

pub fn Tally.new() -> Tally { Tally {} }

pub spec fn Tally.bundles_with(self, digest: Digest, advertiser: Text) -> Int {
  @bundles.row((digest, advertiser)) else 0
}

// Adds one of an advertiser's bundles to the group if `change` is 1, or takes it out if it's -1.
pub fn Tally.adjust(edit self, advertiser: Text, digests: [Digest], change: Int) {
  claim @bundles.has_same_origin(old @bundles)
  claim if digests.all_distinct(digest => digest) {
    every file: Digest, name: Text {
      @bundles_with(file, name)
        == (old self).bundles_with(file, name)
          + if name == advertiser and digests.has(file) { change } else { 0 }
    }
  }

  for digest in digests {
    key = (digest, advertiser)
    count = (@bundles.get(key) else 0) + change
    if count == 0 { @bundles.remove(key) } else { @bundles.put(key, count) }
  }
}

// Only claims call this, to say who is counted.
pub fn Tally.names_with(self, digest: Digest) -> List<Text> {
  claim result.all_distinct(name => name) and result.size == @bundles.count_in(:under(digest))
  claim every name: Text { result.has(name) == (@bundles_with(digest, name) > 0) }

  keys = @bundles.keys_in(:under(digest))
  prove every key in keys { key.0 == digest }
  keys.map(key => key.1)
}

pub fn Tally.advertisers_with(self, digest: Digest) -> Size {
  claim result == @names_with(digest).size

  @bundles.count_under(digest)
}
