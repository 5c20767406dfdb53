// These tests run the real server on a simulated network, disk and clock.
import server/access_test { Customer }
import server/request_search
import server/scenarios { anonymous, kill, start }
import ./clients { log_in, sign_up, upload }

with scenarios

fn with_server(scenario: fn()) { scenarios.run(main, scenario) }

// The next tests find each route by themselves. If one can't make a request work, send it here.
fn set_up_customer(name: Str) -> Customer {
  (owner, spare) = (sign_up(name), log_in(name))
  _ = upload(owner, "{name} sale", [("{name}.js", "script of {name}")])
  Customer { people: [owner], leavers: [(spare, spare.new_request("POST", "/logout", ""))] }
}

test "each route keeps advertisers apart" {
  set_time_limit(5m)
  access_test.run(with_server, set_up_customer)
}

test "no sequence of requests breaks a rule" (seed: request_search.Seed) {
  request_search.run(with_server, seed, set_up_customer)
}

test "an upload that's sent again is saved once, even after a crash" {
  with_server(() => {
    ann = sign_up("ann")
    first = upload(ann, "sale", [("b.png", "picture"), ("a.js", "abc")])
    expect first.status() == 201
    expect first.text_at("files.0.path") == "a.js" and first.int_at("files.0.size") == 3
    expect first.text_at("files.0.digest")
      == "ba7816bf8f01cfea414140de5dae2223b00361a396177a9cb410ff61f20015ad"

    kill()
    start([])
    again = upload(ann, "sale", [("a.js", "abc"), ("b.png", "picture")])
    expect again.status() == 200 and again.body == first.body
    expect upload(ann, "sale", [("a.js", "changed"), ("b.png", "picture")]).status() == 409
    expect upload(sign_up("bo"), "sale", [("a.js", "changed")]).status() == 201
  })
}

fn numbered_files(count: Size) -> List<(Text, Text)> {
  List.filled_by(count, i => ("{i}.js", "same"))
}

test "a malformed bundle is refused" {
  with_server(() => {
    ann = sign_up("ann")
    expect upload(anonymous(), "sale", [("a.js", "a")]).status() == 401
    expect upload(ann, "", [("a.js", "a")]).status() == 400
    expect upload(ann, "sale", []).status() == 400
    expect upload(ann, "sale", [("../a.js", "a")]).status() == 400
    expect upload(ann, "sale", [("a.js", "a"), ("a.js", "b")]).status() == 400
    expect upload(ann, "sale", numbered_files(201)).status() == 400
    expect upload(ann, "sale", numbered_files(200)).status() == 201
  })
}
