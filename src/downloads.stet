// Sends a stored file.
import error
import server/attachments
import server/http { Request }
import ./bundle { Bundle }
import ./state { database }

// The library sends scripts, HTML and CSS as plain text, so that they can't run as part of this
// site.
table media_type(extension: Str) -> Str {
  "png"           => "image/png"
  "jpg" or "jpeg" => "image/jpeg"
  "gif"           => "image/gif"
  "webp"          => "image/webp"
  "js"            => "text/javascript"
  "html"          => "text/html"
  "css"           => "text/css"
  else            => "application/octet-stream"
}

pub fn send(request: Request, source: Bundle, path: Str, edit out: http.Stream) {
  entry = error.found(source.entries.first_where(entry => entry.path == path))
  file = database.state().catalog.files.get(entry.digest) else panic("a bundle's files are stored")
  name = path.cut_last('/').1 else path
  extension = (name.cut_last('.').1 else "").lower_ascii()
  attachments.send(request, database.upload_folder(), file, media_type(extension), name, edit out)
}
