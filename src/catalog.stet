// What advertisers have uploaded. It only grows, since any bundle may be needed as evidence.
import error
import server/attachments
import server/saved_state { Tx }
import server/store
import ./bundle { Bundle, Digest, Entry, Name }

// Bundles that repeat stored files use no disk quota, but they do use memory.
const max_entries_per_advertiser = 100_000

pub data BundleIndexes {
  advertiser: store.Index<Text>,
  name: store.Index<(Text, Text)>,
  file: store.Index<Digest>,
}

pub BundleIndexes is store.Indexes<Text, Bundle> {
  fn add_keys(edit self, _id: Text, row: Bundle) {
    claim every digest: Digest {
      @file.has(digest) == ((old @file).has(digest) or row.has(digest))
    }

    claim every name: Text {
      @advertiser.has(name) == ((old @advertiser).has(name) or name == row.advertiser)
    }

    claim every key: (Text, Text) {
      @name.has(key) == ((old @name).has(key) or key == (row.advertiser, row.name))
    }

    @advertiser.add_amount(row.advertiser, row.entries.size)
    @name.add_unique((row.advertiser, row.name))
    digests = row.digests()
    for at, digest in digests {
      invariant every key: Digest {
        @file.has(key) == ((old @file).has(key) or digests[..at].has(key))
      }

      @file.add(digest)
    }
  }
}

pub type Catalog {
  pub readonly bundles: store.Table<Text, Bundle, store.InMemory, BundleIndexes> = store.Table(),
  pub readonly files: store.Table<Digest, attachments.File> = store.Table(),
  uploaders: store.Table<(Digest, Text), ()> = store.Table(),  // by file and advertiser
}

pub Catalog is store.Tables { may edit }

pub fn Catalog.new() -> Catalog { Catalog {} }

// For an id that came from the stored data, and not from a caller. No bundle is ever removed.
pub fn Catalog.stored_bundle(self, id: Str) -> Bundle {
  @bundles.get(id) else panic("an id in the store is a stored bundle's")
}

spec fn Catalog.has_uploaded(self, advertiser: Str, digest: Digest) -> Bool {
  any id: Text {
    @bundles.row(id) is some(row) and row.advertiser == advertiser and row.has(digest)
  }
}

// `uploaders` pairs a file with an advertiser exactly when one of their bundles has it.
pub spec fn Catalog.is_valid(self) -> Bool {
  every key: (Digest, Text) {
    (@uploaders.row(key) is not none) == @has_uploaded(key.1, key.0)
  }
}

// Whether `names` has each advertiser who has a bundle with this file, once, and nobody else.
spec fn Catalog.are_uploaders(self, names: [Text], digest: Digest) -> Bool {
  names.all_distinct(name => name)
    and every name: Text { names.has(name) == @has_uploaded(name, digest) }
}

// How many advertisers have a bundle with this file.
pub fn Catalog.advertisers_with(self, digest: Digest) -> Int {
  claim if @is_valid() and @uploaders.keys_in(:under(digest)) returns keys {
    result == keys.size and @are_uploaders(keys.map(key => key.1), digest)
  }

  proof {
    if @uploaders.keys_in(:under(digest)) returns keys {
      names = keys.map(key => key.1)
      prove every key in keys { key.0 == digest }
      prove every name: Text {
        names.has(name) == (@uploaders.row((digest, name)) is not none)
      }
    }
  }

  @uploaders.count_under(digest)
}

// If the same content is already stored, that copy is kept unless it's among the `damaged`. The
// library deletes whichever one no row holds.
pub fn Catalog.add_files(edit self, sent: [attachments.File], damaged: [attachments.File] = []) {
  claim identical(self, Catalog { ..old self, files: @files })
    and @files.has_same_origin(old @files)
  claim every digest: Digest {
    if sent.any(file => file.sha256 == digest) and (old self).needs_copy(digest, damaged) {
      @files.row(digest) is some(added) and added.sha256 == digest and sent.has(added)
    } else {
      identical(@files.row(digest), (old @files).row(digest))
    }
  }

  for file in sent {
    digest = Digest(file.sha256)
    is_kept = @files.get(digest) is some(stored) and not damaged.has(stored)
    if not is_kept { @files.put(digest, file) }
  }
}

spec fn Catalog.needs_copy(self, digest: Digest, damaged: [attachments.File]) -> Bool {
  if @files.row(digest) is some(stored) { damaged.has(stored) } else { true }
}

pub data Added { id: Text, bundle: Bundle, is_new: Bool }

// Adds a bundle for the user whom the change is for. The same name and files again add nothing, so
// an upload is safe to retry.
pub fn Catalog.add_bundle(edit self, edit tx: Tx, name: Name, entries: [Entry]) -> Added {
  claim if (old self).is_valid() { @is_valid() }
  claim if succeeds {
    @bundles.row(result.id) == result.bundle and result.bundle.entries == entries
  }

  // A retry never gets someone else's bundle.
  claim if succeeds {
    result.bundle.advertiser == tx.user_id and result.bundle.name == name
  }

  if @bundles.find(it => it.name, (tx.user_id, name)) is some((id, earlier)) {
    if earlier.entries != entries {
      fail error.conflict("you have a different bundle with that name", code: "name_taken")
    }

    return Added { id, bundle: earlier, is_new: false }
  }

  if @bundles.sum_by(it => it.advertiser, tx.user_id) + entries.size > max_entries_per_advertiser {
    fail error.forbidden("your bundles have too many files", code: "over_quota")
  }

  id = tx.new_id()
  added = Bundle { advertiser: tx.user_id, name, uploaded_at: tx.now, entries }
  @bundles.insert(id, added)
  for entry in entries { @uploaders.put((entry.digest, tx.user_id), ()) }
  Added { id, bundle: added, is_new: true }
}

// Which of the catalog's rules a change keeps. `State.rules` names and enforces each one.
pub data RulesKept { bundles_fixed: Bool, own_bundles: Bool, files_stored: Bool, files_kept: Bool }

pub inline fn Catalog.rules_kept(self, before: Catalog, tx: Tx) -> RulesKept {
  // A new table won't compile until it's listed here. `is_valid` covers `uploaders`.
  Catalog { bundles, files, uploaders: _ } = self

  RulesKept {
    bundles_fixed: bundles.all_old_rows(before.bundles, _ => false),
    own_bundles: bundles.all_new_values(
      before.bundles,
      row => row.advertiser,
      id => id == tx.user_id,
    ),
    files_stored: bundles.all_new_values(
      before.bundles,
      row => row.entries,
      entries => { entries.all(entry => files.has(entry.digest)) },
    ),
    files_kept: files.all_changes(before.files, (digest, _, now) => {
      now is some(file) and file.sha256 == digest
    }),
  }
}
