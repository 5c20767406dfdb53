// Runs the built server with real sockets and files, on the largest bundle that it accepts.
import codec
import exec
import json { Json }
import multipart
import settings
import sha256
import unix
import web

data Login is Json { name: Text, password: Text }
data Session is Json { token: Text }
data Bundle is Json { id: Text, status: Text }
data Suspect is Json { id: Text, score: Int }
data Queue is Json { bundles: List<Suspect> }
data Preview is Json { would_release: Queue }

const file_count = 200
const file_size = 51_900  // With the form's headers, that's just under 10 MiB in all.

// Starts the server, and waits until it says that it's ready.
fn start() -> exec.Child {
  program = settings.program("PROGRAM") else panic("PROGRAM isn't set")
  admin: List<exec.EnvVar> = [
    exec.EnvVar { name: "ADMIN_NAME", value: "chief" },
    exec.EnvVar { name: "ADMIN_PASSWORD", value: "a long password" },
  ]
  options = exec.Start {
    settings: admin,
    output: :pipe,
    error: :inherit,
    overrides: exec.any_environment(),
  }

  :started(server) = exec.start(program, options) else panic("the server didn't start")
  if Exec.stream(server, :output)?.next() is none { panic("the server didn't start") }
  server
}

fn enter(url: Url, path: Url, name: Str) -> web.Client {
  var client = web.Client { site: web.site(url) }
  login = Login { name, password: "a long password" }
  token = client.post_json<Session>(path, json.encode(login)).token
  client.auth = web.bearer_from_secret(copy token, url)
  client
}

fn path_of(number: Int) -> Text { "{number}.js".pad_start(255, 'a') }
fn content_of(number: Int) -> Text { number.zero_pad(3).repeat(file_size / 3) }

fn upload_largest(client: web.Client) -> Bundle {
  files = List.filled_by(file_count, number => (path_of(number), content_of(number)))
  var parts: List<multipart.Part> = [:field("name", "largest")]
  for (path, content) in files { parts.push(:file("file", path, "", content.bytes)) }
  form = multipart.encode(parts)
  json.decode<Bundle>(client.post("/bundles", :bytes(form.content_type, form.body)).body)
}

fn main() {
  url = settings.url("URL") else panic("URL isn't set")
  var server = start()
  (ann, bo) = (enter(url, "/join", "ann"), enter(url, "/join", "bo"))
  reviewer = enter(url, "/login", "chief")
  original = upload_largest(ann)
  verdict: Url = "/review/bundles/{original.id}/verdict"
  _ = reviewer.request(verdict, web.Request {
    method: "PUT",
    body: :json(`{"ruling":"condemned"}`),
  })

  comeback = upload_largest(bo)
  if comeback.status != "held" { panic("the copy isn't held") }

  _ = exec.stop(server, :kill, 0s)
  server = start()
  queue = reviewer.get_json<Queue>("/review/queue").bundles
  if queue != [Suspect { id: comeback.id, score: 100 * file_count }] { panic("the hold is lost") }

  digests = List.filled_by(file_count, number => codec.hex(sha256.sha256(content_of(number))))
  blaming = json.object().put("ruling", "condemned").put("blame", digests).finish()
  _ = reviewer.request(verdict, web.Request { method: "PUT", body: :json(blaming) })
  preview =
    reviewer.post_json<Preview>("/review/bundles/{original.id}/preview", `{"ruling":"reversed"}`)
  if preview.would_release.bundles != [Suspect { id: comeback.id, score: 0 }] {
    panic("the preview doesn't release the copy")
  }

  _ = reviewer.request(verdict, web.Request { method: "DELETE" })
  for number in 0..file_count {
    file = bo.get("/ads/{comeback.id}/files/{path_of(number)}")
    if file.body != content_of(number).bytes { panic("a file came back changed") }
  }

  // On Windows, :term is a kill.
  stopped = exec.stop(server, :term, 10s)
  if stopped is not :exited(0) and Process.system() is not :windows {
    panic("the server didn't stop cleanly")
  }
}
