// Sends a stored file.
import error
import server/attachments
import server/http { Request }
import ./bundle { Bundle }
import ./catalog { Catalog }
import ./state { database }

// The library sends scripts, HTML and CSS as plain text, so that they can't run as part of this
// site.
table media_type(extension: Str) -> Str {
  "png"           => "image/png"
  "jpg" or "jpeg" => "image/jpeg"
  "gif"           => "image/gif"
  "webp"          => "image/webp"
  "js"            => "text/javascript"
  "html"          => "text/html"
  "css"           => "text/css"
  else            => "application/octet-stream"
}

fn find_file(uploads: Catalog, source: Bundle, path: Str) -> attachments.File {
  claim succeeds == any entry in source.entries { entry.path == path }
  claim if succeeds {
    any entry in source.entries {
      entry.path == path and identical(uploads.files.row(entry.digest), some(result))
    }
  }

  found = error.found(source.entries.first_where(entry => entry.path == path))
  uploads.files.get(found.digest) else panic("a bundle's files are stored")
}

pub fn send(request: Request, source: Bundle, path: Str, edit out: http.Stream) {
  claim before attachments.send(_, _, sent, _, _, _) {
    find_file(source: source, path: path) returned sent
  }

  file = find_file(database.state().catalog, source, path)
  name = path.cut_last('/').1 else path
  extension = (name.cut_last('.').1 else "").lower_ascii()
  attachments.send(request, database.upload_folder(), file, media_type(extension), name, edit out)
}
