// What the tests' advertisers and reviewers can do.
import multipart
import server/scenarios { Reply, TestClient, anonymous, as_user }

fn enter(path: Str, name: Str) -> TestClient {
  as_user(name).with_login(anonymous().post(path, "name={name}&password={name}+password", :form))
}

pub fn sign_up(name: Str) -> TestClient { enter("/join", name) }
pub fn log_in(name: Str) -> TestClient { enter("/login", name) }

pub const admin_settings: [Str] = ["ADMIN_NAME=chief", "ADMIN_PASSWORD=chief password"]

pub fn admin() -> TestClient { log_in("chief") }

// Each file is a path and its content.
pub fn upload(client: TestClient, name: Str, files: [(Text, Text)]) -> Reply {
  var parts: List<multipart.Part> = [:field("name", name)]
  for (path, content) in files { parts.push(:file("file", path, "", content.bytes)) }
  form = multipart.encode(parts) catch _ { panic("the test's form can't be sent") }
  client.with_header("content-type", form.content_type)
    .call_with_bytes("POST", "/bundles", form.body)
}
