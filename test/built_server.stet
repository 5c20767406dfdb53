// What the scripts use to run the built server, and to call it.
import exec
import json { Json }
import multipart
import settings
import web

data Login is Json { name: Text, password: Text }
data Session is Json { token: Text }

// Starts the server, and waits until it says that it's ready.
pub fn start(limits: List<exec.ResourceLimit> = []) -> exec.Child {
  program = settings.program("PROGRAM") else panic("PROGRAM isn't set")
  admin: List<exec.EnvVar> = [
    exec.EnvVar { name: "ADMIN_NAME", value: "chief" },
    exec.EnvVar { name: "ADMIN_PASSWORD", value: "a long password" },
  ]
  options = exec.Start {
    settings: admin,
    output: :pipe,
    error: :inherit,
    limits,
    overrides: exec.any_environment(),
  }

  :started(server) = exec.start(program, options) else panic("the server didn't start")
  if Exec.stream(server, :output)?.next() is none { panic("the server didn't start") }
  server
}

pub fn enter(url: Url, path: Url, name: Str) -> web.Client {
  var client = web.Client { site: web.site(url), timeout: 60s }
  login = Login { name, password: "a long password" }
  token = client.post_json<Session>(path, json.encode(login)).token
  client.auth = web.bearer_from_secret(copy token, url)
  client
}

// Each file is a path and its content. Returns the response, whatever its status.
pub fn upload(client: web.Client, name: Str, files: [(Text, Text)]) -> web.Response {
  var parts: List<multipart.Part> = [:field("name", name)]
  for (path, content) in files { parts.push(:file("file", path, "", content.bytes)) }
  form = multipart.encode(parts)
  request = web.Request { method: "POST", body: :bytes(form.content_type, form.body) }
  :response(response) = client.send("/bundles", request) else panic("an upload got no response")
  response
}
