// Reads a bundle from a multipart form.
import error
import multipart
import ./bundle { Entry, FilePath, Name, max_files }

// The entries are sorted by path, so the order of the form's parts doesn't matter.
pub data Upload { name: Name, entries: List<Entry> }

// Whether a link to the name that the client sent would reach the file. This isn't part of
// FilePath, because a stored bundle that broke it could no longer be read.
fn is_downloadable(path: FilePath) -> Bool {
  // The form's reader puts this in place of a control character or invalid UTF-8.
  if path.contains("\u{fffd}") { return false }

  // The router refuses a semicolon in a folder's name, or one that sets off a "." or a "..".
  name = path.cut_last('/').1 else path
  not path.trim_suffix(name).has(';') and name.split(';').all(part => part is not "." | "..")
}

pub fn parse(form: multipart.Form) -> Upload {
  // The upload has all that was sent, and nothing else.
  claim if succeeds {
    every field in form.fields.all { field.0 == "name" }
  }

  claim if succeeds {
    result.entries.size == form.files.size and every file in form.files {
      any entry in result.entries {
        entry.path == file.header.client_file_name
          and entry.digest == bundle.digest_of(file.content)
          and entry.size == file.content.size
      }
    }
  }

  given_name = error.check_field("name", form.fields.get("name"), "is needed")
  name = error.check_field("name", Name.of(given_name), "must be 1 to 200 bytes")
  error.check(1 <= form.files.size <= max_files, "a bundle has 1 to {max_files} files")

  // A file that has no file name is read as a field.
  has_only_name = form.fields.all.all(field => field.0 == "name")
  error.check(has_only_name, "each part but `name` must have a file name")

  var entries = List<Entry>()
  for file in form.files {
    path = FilePath.of(file.header.client_file_name)
      else fail error.bad_request("a file's name must be a relative path of up to 255 bytes")
    error.check(is_downloadable(path), "a file's name has a character that a URL can't have there")
    error.check(entries.all(entry => entry.path != path), "two files have the same path")
    entries.push(Entry { path, digest: bundle.digest_of(file.content), size: file.content.size })
  }

  entries.sort_by(entry => entry.path[..])
  Upload { name, entries }
}
