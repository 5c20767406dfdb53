import ./fixtures
import ./state { State }

fn tx_for(user_id: Str) -> Tx { saved_state.fake_tx(user_id, Moment.epoch()) }

fn entry(content: Str) -> Entry {
  Entry { path: "ad.js", digest: bundle.digest_of(content), size: content.size }
}

// Whether the rules let `user_id` make this edit to a catalog in which Ann has one bundle. The edit
// is given that bundle's id.
fn is_allowed(user_id: Str, make_edit: fn(edit Catalog, Str)) -> Bool {
  var before = Catalog(), tx = tx_for("ann")
  before.add_files([attachments.fake_file("script")])
  added = before.add_bundle(edit tx, "sale", [entry("script")])
  var after = copy before
  make_edit(edit after, added.id)
  tx = tx_for(user_id)
  saved_state.run_rules(State { catalog: before }, State { catalog: after }, edit tx)
  tx.broken_rule is none
}

fn Catalog.duplicate(edit self, id: Str) {
  @bundles.insert("copy", Bundle { ..(@bundles.get(id) else panic("no bundle")), name: "copy" })
}

test "a bundle never changes" {
  expect not is_allowed("ann", (catalog, id) => catalog.bundles.remove(id))
  expect not is_allowed("ann", (catalog, id) => {
    _ = catalog.bundles.update(id, row => row.entries.clear())
  })
}

test "a bundle belongs to whoever uploaded it" {
  expect is_allowed("ann", Catalog.duplicate)
  expect not is_allowed("bo", Catalog.duplicate)
}

test "a bundle's files are stored" {
  expect not is_allowed("ann", (catalog, id) => {
    catalog.duplicate(id)
    _ = catalog.bundles.update("copy", row => row.entries.push(entry("missing")))
  })
}

test "a file is stored under its digest, and never removed" {
  other = attachments.fake_file("other")
  expect is_allowed("bo", (catalog, _) => catalog.add_files([other]))
  expect not is_allowed("ann", (catalog, _) => catalog.files.put(entry("new").digest, other))
  expect not is_allowed("ann", (catalog, _) => catalog.files.put(entry("script").digest, other))
  expect not is_allowed("ann", (catalog, _) => catalog.files.remove(entry("script").digest))
}

test "an advertiser's bundles list at most 100,000 files" {
  // Two fake changes at the same moment would make the same ids.
  var catalog = Catalog(), ann = tx_for("ann"), bo = saved_state.fake_tx("bo", Moment.epoch() + 1s)
  _ = catalog.add_bundle(edit ann, "most", List.filled(99_999, entry("script")))
  expect catalog.add_bundle(edit ann, "last", [entry("script")]).is_new
  expect not catalog.add_bundle(edit ann, "last", [entry("script")]).is_new
  expect catalog.add_bundle(edit ann, "over", [entry("script")]) fails error.Error {
    status: 403,
    ..,
  }

  expect catalog.add_bundle(edit bo, "first", [entry("script")]).is_new
}

test "an advertiser counts once for a file, however many bundles and paths have it" {
  var catalog = Catalog()
  _ = fixtures.add_bundle(edit catalog, "ann", ["script", "script", "picture"])
  _ = fixtures.add_bundle(edit catalog, "ann", ["script"])
  _ = fixtures.add_bundle(edit catalog, "bo", ["logo", "script"])
  for (content, expected) in [("script", 2), ("picture", 1), ("logo", 1), ("unknown", 0)] {
    expect catalog.advertisers_with(bundle.digest_of(content)) == expected
  }
}
