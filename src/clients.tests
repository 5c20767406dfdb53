// What the tests' advertisers and reviewers can do.
import json { Json }
import multipart
import runtime
import server/scenarios { Reply, TestClient, anonymous, as_user }
import ./bundle { digest_of }
import ./main

pub fn with_server(scene: fn()) {
  scenarios.run(main.main, settings: ["ADMIN_NAME=chief", "ADMIN_PASSWORD=chief password"], scene)
}

fn enter(path: Str, name: Str) -> TestClient {
  as_user(name).with_login(anonymous().post(path, "name={name}&password={name}+password", :form))
}

pub fn sign_up(name: Str) -> TestClient { enter("/join", name) }
pub fn log_in(name: Str) -> TestClient { enter("/login", name) }

pub fn admin() -> TestClient { log_in("chief") }

pub fn id_of(name: Str) -> Text {
  anonymous().post("/login", "name={name}&password={name}+password", :form).text_at("id")
}

pub fn role_path(name: Str) -> Text { "/reviewers/{id_of(name)}" }

pub fn new_reviewer(name: Str) -> TestClient {
  reviewer = sign_up(name)
  expect admin().put(role_path(name), "").status() == 204
  reviewer
}

pub fn start_with_admin(name: Str) {
  scenarios.start(["ADMIN_NAME={name}", "ADMIN_PASSWORD={name} password"])
}

// Each file is a path and its content.
pub fn upload(client: TestClient, name: Str, files: [(Text, Text)]) -> Reply {
  upload_bytes(client, name, files.map(((path, content)) => (path, copy content.bytes)))
}

pub fn upload_bytes(client: TestClient, name: Str, files: [(Text, List<u8>)]) -> Reply {
  var parts: List<multipart.Part> = [:field("name", name)]
  for (path, content) in files { parts.push(:file("file", path, "", content)) }
  form = multipart.encode(parts) catch _ { panic("the test's form can't be sent") }
  client.with_header("content-type", form.content_type)
    .call_with_bytes("POST", "/bundles", form.body)
}

// Uploads a bundle with a file for each of `contents`, and returns its id.
pub fn submit(client: TestClient, contents: [Text]) -> Text {
  files = List.filled_by(contents.size, i => ("{i}.js", contents[i]))
  upload(client, contents.join(", "), files).text_at("id")
}

// The bodies of plain verdicts. Only a preview takes the last.
pub const condemning = `{"ruling":"condemned"}`
pub const clearing = `{"ruling":"cleared"}`
pub const reversing = `{"ruling":"reversed"}`

// The same body, with this field added or changed.
pub fn with_field(body: Str, name: Str, value: any Json) -> Text {
  var fields = tree_of(body)
  expect fields.put(name, tree_of(json.encode(value)))
  fields.json()
}

fn tree_of(text: Str) -> json.Tree { json.Tree.read_json(text) else panic("that isn't JSON") }

// The body of a condemnation that blames the files with these contents.
pub fn blaming(contents: [Text]) -> Text {
  with_field(condemning, "blame", contents.map(content => digest_of(content)))
}

pub fn replacing(body: Str, flag: Bool = true) -> Text { with_field(body, "replace", flag) }

pub fn send_verdict(reviewer: TestClient, id: Str, body: Str) -> Reply {
  reviewer.put("/review/bundles/{id}/verdict", body)
}

pub fn send_reversal(reviewer: TestClient, id: Str) -> Reply {
  reviewer.delete("/review/bundles/{id}/verdict")
}

pub fn judge(reviewer: TestClient, id: Str, ruling: Str) {
  body = json.object().put("ruling", ruling).finish()
  expect send_verdict(reviewer, id, body).text_at("status") == ruling
}

pub fn blame(reviewer: TestClient, id: Str, contents: [Text]) {
  expect send_verdict(reviewer, id, blaming(contents)).text_at("status") == "condemned"
}

pub fn undo_verdict(reviewer: TestClient, id: Str) {
  expect send_reversal(reviewer, id).status() == 200
}

pub fn expect_error(reply: Reply, status: Int, code: Str) {
  expect reply.status() == status and reply.text_at("error") == code
}

// Expects both the verdict and its preview to get this status, and to change nothing.
pub fn expect_refused(reviewer: TestClient, id: Str, body: Str, status: Int) {
  report = reviewer.get("/review/bundles/{id}").body
  expect ask_preview(reviewer, id, body).status() == status
  expect send_verdict(reviewer, id, body).status() == status
  expect reviewer.get("/review/bundles/{id}").body == report
}

pub fn ask_preview(reviewer: TestClient, id: Str, body: Str) -> Reply {
  reviewer.post("/review/bundles/{id}/preview", body)
}

pub fn condemn_copies_of(reviewer: TestClient, content: Str, body: Str = `{}`) -> Reply {
  reviewer.post("/review/files/{digest_of(content)}/condemn", body)
}

pub fn send_trust(reviewer: TestClient, digest: Str, body: Str = `{}`) -> Reply {
  reviewer.put("/review/trusted/{digest}", body)
}

pub fn send_distrust(reviewer: TestClient, digest: Str) -> Reply {
  reviewer.delete("/review/trusted/{digest}")
}

pub fn trust_file(reviewer: TestClient, content: Str) {
  expect send_trust(reviewer, digest_of(content)).status() == 200
}

pub fn distrust_file(reviewer: TestClient, content: Str) {
  expect send_distrust(reviewer, digest_of(content)).status() == 200
}

pub fn statuses(reviewer: TestClient, ids: [Text]) -> List<Text> {
  ids.map(id => reviewer.get("/review/bundles/{id}").text_at("status"))
}

// Returns the ids on all the pages of a list. `path` has to have a "?".
pub fn listed_ids(client: TestClient, path: Str) -> List<Text> {
  var ids = List<Text>(), cursor: Text = ""
  loop {
    page = json.parse(client.get("{path}&from={cursor}").body)
    for listed in page.at("bundles").items() { ids.push(listed.at("id").text()) }
    cursor = page.at("next").opt_text() else return ids
  }
}

// Each of these bundles comes from a new advertiser, and has just the script.
pub fn submit_copies(count: Size) -> List<Text> {
  List.filled_by(count, i => submit(sign_up("shop{i}"), ["script"]))
}

// These all come from one advertiser, and have the same files.
pub fn upload_copies(
  client: TestClient,
  count: Size,
  files: [(Text, Text)] = [("a.js", "script")],
) -> List<Text> {
  List.filled_by(count, i => upload(client, "{files[0].1}, copy {i}", files).text_at("id"))
}

pub fn expect_scored(reviewer: TestClient, ids: [Text], score: Int, status: Str) {
  for id in ids {
    report = reviewer.get("/review/bundles/{id}")
    expect report.int_at("score") == score and report.text_at("status") == status
    expect anonymous().get("/ads/{id}").status() == if status == "held" { 404 } else { 200 }
  }
}

pub fn in_evidence(reviewer: TestClient, id: Str, field: Str) -> Int {
  reviewer.get("/review/bundles/{id}").int_at("evidence.0.{field}")
}

pub type Resource = disk | memory

// Fills the server's disk or memory, and expects that to stop this advertiser's upload.
pub fn use_up(resource: Resource, advertiser: TestClient) {
  match resource {
    // `set_disk_fault(:full)` would fail every write, even in the space that the store has
    // reserved.
    :disk => scenarios.main_host().edit_disk(disk => { disk.free_bytes = 0 })
    :memory => runtime.simulate_memory_shortage(true)
  }

  expect upload(advertiser, "filler", [("a.js", "filler")]).status() == 507
}
