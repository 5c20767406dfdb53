// Reads a bundle from a multipart form.
import error
import multipart
import ./bundle { Entry, FilePath, Name, max_files }

// The entries are sorted by path, so the order of the form's parts doesn't matter.
pub data Upload { name: Name, entries: List<Entry> }

pub fn parse(form: multipart.Form) -> Upload {
  given_name = error.check_field("name", form.fields.get("name"), "is needed")
  name = error.check_field("name", Name.of(given_name), "must be 1 to 200 bytes")
  error.check(1 <= form.files.size <= max_files, "a bundle has 1 to {max_files} files")

  var entries = List<Entry>()
  for file in form.files {
    path = FilePath.of(file.header.client_file_name)
      else fail error.bad_request("a file's name must be a relative path of up to 255 bytes")
    error.check(entries.all(entry => entry.path != path), "two files have the same path")
    entries.push(Entry { path, digest: bundle.digest_of(file.content), size: file.content.size })
  }

  entries.sort_by(entry => entry.path[..])
  Upload { name, entries }
}
