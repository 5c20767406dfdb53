// Builds stored data directly, for tests that need no server.
import server/saved_state { Tx }
import ./bundle { Entry, digest_of }
import ./catalog { Catalog }
import ./roles

pub fn reviewer_tx() -> Tx { saved_state.fake_tx("rae", Moment.epoch(), roles.reviewer) }

// Adds a bundle with a file for each of `contents`, and returns its id.
pub fn add_bundle(edit uploads: Catalog, advertiser: Str, contents: [Text]) -> Text {
  number = uploads.bundles.size()
  var tx = saved_state.fake_tx(advertiser, Moment.from_seconds(number + 1)), entries = List<Entry>()
  for i, content in contents {
    entries.push(Entry { path: "{i}.js", digest: digest_of(content), size: content.size })
  }

  uploads.add_bundle(edit tx, "ad {number}", entries).id
}
