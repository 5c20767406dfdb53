// Counts the different advertisers who have a file in some group of bundles, without visiting the
// bundles. An index can't, since it counts rows.
import server/store
import ./bundle { Digest }

type BundleCount = Int where it >= 1

pub type Tally {
  bundles: store.Table<(Digest, Text), BundleCount> = store.Table(),  // by file and advertiser
}

pub Tally is store.Tables { may edit }

pub fn Tally.new() -> Tally { Tally {} }

pub spec fn Tally.bundles_with(self, digest: Digest, advertiser: Text) -> Int {
  @bundles.row((digest, advertiser)) else 0
}

// Adds one of an advertiser's bundles to the group if `change` is 1, or takes it out if it's -1.
pub fn Tally.adjust(edit self, advertiser: Text, digests: [Digest], change: Int) {
  for digest in digests {
    key = (digest, advertiser)
    count = (@bundles.get(key) else 0) + change
    if count == 0 { @bundles.remove(key) } else { @bundles.put(key, count) }
  }
}

pub fn Tally.advertisers_with(self, digest: Digest) -> Size { @bundles.count_under(digest) }
