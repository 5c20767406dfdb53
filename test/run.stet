// Runs the built server with real sockets and files, on the largest bundle that it accepts.
import codec
import exec
import json { Json }
import settings
import sha256
import unix
import web
import ./built_server { enter, start }

data Bundle is Json { id: Text, status: Text }
data Suspect is Json { id: Text, score: Int }
data Queue is Json { bundles: List<Suspect> }
data Preview is Json { would_release: Queue }

const file_count = 200
const file_size = 51_900  // With the form's headers, that's just under 10 MiB in all.

fn path_of(number: Int) -> Text { "{number}.js".pad_start(255, 'a') }
fn content_of(number: Int) -> Text { number.zero_pad(3).repeat(file_size / 3) }

fn upload_largest(client: web.Client) -> Bundle {
  files = List.filled_by(file_count, number => (path_of(number), content_of(number)))
  built_server.upload(client, "largest", files).parse_json<Bundle>()
}

fn main() {
  url = settings.url("URL") else panic("URL isn't set")
  var server = start()
  (ann, bo) = (enter(url, "/join", "ann"), enter(url, "/join", "bo"))
  reviewer = enter(url, "/login", "chief")
  original = upload_largest(ann)
  verdict: Url = "/review/bundles/{original.id}/verdict"
  _ = reviewer.request(verdict, web.Request {
    method: "PUT",
    body: :json(`{"ruling":"condemned"}`),
  })

  comeback = upload_largest(bo)
  if comeback.status != "held" { panic("the copy isn't held") }

  _ = exec.stop(server, :kill, 0s)
  server = start()
  queue = reviewer.get_json<Queue>("/review/queue").bundles
  if queue != [Suspect { id: comeback.id, score: 100 * file_count }] { panic("the hold is lost") }

  digests = List.filled_by(file_count, number => codec.hex(sha256.sha256(content_of(number))))
  blaming = json.object().put("ruling", "condemned").put("blame", digests).finish()
  _ = reviewer.request(verdict, web.Request { method: "PUT", body: :json(blaming) })
  preview =
    reviewer.post_json<Preview>("/review/bundles/{original.id}/preview", `{"ruling":"reversed"}`)
  if preview.would_release.bundles != [Suspect { id: comeback.id, score: 0 }] {
    panic("the preview doesn't release the copy")
  }

  _ = reviewer.request(verdict, web.Request { method: "DELETE" })
  for number in 0..file_count {
    file = bo.get("/ads/{comeback.id}/files/{path_of(number)}")
    if file.body != content_of(number).bytes { panic("a file came back changed") }
  }

  // On Windows, :term is a kill.
  stopped = exec.stop(server, :term, 10s)
  if stopped is not :exited(0) and Process.system() is not :windows {
    panic("the server didn't stop cleanly")
  }
}
