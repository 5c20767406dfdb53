// Finds the stored copies that an upload has to replace, since they no longer have their bytes.
//
// This copy of Stet has no docs for server/blobs, so add no other use of it. No documented call
// reads a stored file back, and the one call below stays until the question in NOTES.md is
// answered.
import codec
import sha256
import server/attachments
import server/blobs
import ./bundle { Entry }
import ./state { database }

// Reads back the stored copy of each of these files that has one.
pub fn damaged_copies(entries: [Entry]) -> List<attachments.File> {
  digests = Set.of(entries.map(entry => entry.digest)).keys()
  stored = digests.filter_map(digest => database.state().catalog.files.get(digest))
  stored.filter(file => not is_whole(file))
}

// A copy that can't be read, for whatever reason, can't be relied on in place of the upload's.
fn is_whole(file: attachments.File) -> Bool {
  folder = database.upload_folder()
  var hash = sha256.Sha256.new()

  // This passes the whole copy to the closure, a chunk at a time, or fails.
  blobs.read(folder, file.blob, 0, file.blob.size, chunk => hash.add(chunk)) catch e {
    Log.line("an upload found that the stored copy of {file.sha256} can't be read: {e}")
    return false
  }

  codec.hex(hash.digest()) == file.sha256
}
