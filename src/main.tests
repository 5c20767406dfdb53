// These tests run the real server on a simulated network, disk and clock.
import tasks
import server/access_test { Customer }
import server/request_search
import server/scenarios {
  anonymous, count_files_containing, count_writes_containing, kill, power_loss, start, wait,
}
import server/two_worlds
import ./bundle
import ./clients {
  admin, ask_preview, blaming, clearing, expect_error, log_in, reversing, send_trust, sign_up,
  trust_file, upload, with_server,
}

with scenarios

// The next tests find each route by themselves. If one can't make a request work, send it here.
fn set_up_customer(name: Str) -> Customer {
  (owner, spare) = (sign_up(name), log_in(name))
  id = upload(owner, "{name} sale", [("{name}.js", "script of {name}")]).text_at("id")
  _ = owner.get("/bundles/{id}/files/{name}.js")
  _ = owner.get("/ads/{id}/files/{name}.js")
  trust_file(admin(), name)
  _ = ask_preview(admin(), id, blaming(["script of {name}"]))
  _ = ask_preview(admin(), id, clearing)
  _ = ask_preview(admin(), id, reversing)
  original = clients.submit(owner, ["trick of {name}"])
  clients.judge(admin(), original, "cleared")
  clients.blame(admin(), original, ["trick of {name}"])
  _ = clients.submit(owner, ["trick of {name}", "logo of {name}"])
  _ = clients.condemn_copies_of(admin(), "trick of {name}")
  former = anonymous().post("/join", "name=former_{name}&password=former+password", :form)
  _ = admin().put("/reviewers/{former.text_at("id")}", "")
  _ = admin().get("/reviewers")
  _ = admin().delete("/reviewers/{former.text_at("id")}")
  Customer {
    people: [owner],
    staff: [admin()],
    staff_only: ["/review/*", "/reviewers/*"],
    leavers: [(spare, spare.new_request("POST", "/logout", ""))],
  }
}

test "each route keeps advertisers apart" {
  set_time_limit(5m)
  access_test.run(with_server, set_up_customer, [
    :shared_input("GET /ads/:id", "id"),
    :shared_input("GET /ads/:id/files/*", "id"),
    :outlives_removal("GET /ads/:id/files/*"),  // It needs no token, so logging out can't end it.
  ])
}

test "no sequence of requests breaks a rule" (seed: request_search.Seed) {
  request_search.run(with_server, seed, set_up_customer)
}

test "an upload that's sent again is saved once, even after a crash" {
  with_server(() => {
    ann = sign_up("ann")
    first = upload(ann, "sale", [("b.png", "picture"), ("a.js", "abc")])
    expect first.status() == 201
    expect first.text_at("files.0.path") == "a.js" and first.int_at("files.0.size") == 3
    expect first.text_at("files.0.digest")
      == "ba7816bf8f01cfea414140de5dae2223b00361a396177a9cb410ff61f20015ad"

    kill()
    start([])
    again = upload(ann, "sale", [("a.js", "abc"), ("b.png", "picture")])
    expect again.status() == 200 and again.body == first.body
    expect upload(ann, "sale", [("a.js", "changed"), ("b.png", "picture")]).status() == 409
    expect upload(sign_up("bo"), "sale", [("a.js", "changed")]).status() == 201
  })
}

fn numbered_files(count: Size) -> List<(Text, Text)> {
  List.filled_by(count, i => ("{i}.js", "same"))
}

test "a malformed bundle is refused" {
  with_server(() => {
    ann = sign_up("ann")
    expect upload(anonymous(), "sale", [("a.js", "a")]).status() == 401
    expect upload(ann, "", [("a.js", "a")]).status() == 400
    expect upload(ann, "sale", []).status() == 400
    expect upload(ann, "sale", [("../a.js", "a")]).status() == 400
    expect upload(ann, "sale", [("a.js", "a"), ("a.js", "b")]).status() == 400
    expect upload(ann, "sale", numbered_files(201)).status() == 400
    expect upload(ann, "sale", numbered_files(200)).status() == 201
  })
}

test "identical files are stored once, even if they arrive at the same time" {
  with_server(() => {
    people = [sign_up("ann"), sign_up("bo")]
    replies = simulate(only: [], () => tasks.map_index(2, i => {
      upload(people[i], "sale", [("{i}.js", "shared script"), ("lib/twin.js", "shared script")])
    }))

    wait(1m)
    expect count_files_containing("shared script") == 1
    for i, reply in replies {
      expect people[i].get("/bundles/{reply.text_at("id")}/files/lib/twin.js").body
        == "shared script"
    }
  })
}

test "whatever fails, an acknowledged bundle is kept and a retry doesn't save it twice" {
  with_server(() => {
    ann = sign_up("ann")
    files: List<(Text, Text)> = [("a.js", "script"), ("b.png", "picture")]
    first = simulate(() => upload(ann, "sale", files))

    id = upload(ann, "sale", files).text_at("id")
    if first.end is :status(201) { expect first.text_at("id") == id }
    expect ann.get("/bundles").int_at("bundles.size") == 1
    for (path, content) in files { expect ann.get("/bundles/{id}/files/{path}").body == content }
  })
}

// Bytes that aren't text, or that look like part of a form.
const awkward_contents: List<List<u8>> = [
  List.filled_by(256, i => u8(i)),
  copy "\r\n--\r\n\r\n".bytes,
  [0],
  [],
]

test "any bytes come back unchanged by every route, after a power loss" (content: List<u8>) {
  with_server(() => {
    (ann, chief) = (sign_up("ann"), admin())
    contents = awkward_contents + [content]

    // The paths are in descending order, so sorting them moves each away from its part of the form.
    files = List.filled_by(contents.size, i => ("{9 - i}.png", contents[i]))
    id = clients.upload_bytes(ann, "sale", files).text_at("id")
    power_loss()
    start([])
    for (path, sent) in files {
      expect ann.get("/bundles/{id}/files/{path}").bytes() == sent
      expect chief.get("/review/bundles/{id}/files/{path}").bytes() == sent
      expect anonymous().get("/ads/{id}/files/{path}").bytes() == sent
    }
  })
}

test "whatever fails while a duplicate is dropped, the first copy is kept" {
  with_server(() => {
    (ann, bo) = (sign_up("ann"), sign_up("bo"))
    id = upload(ann, "sale", [("a.js", "shared script")]).text_at("id")
    _ = simulate(() => upload(bo, "sale", [("b.js", "shared script")]))
    wait(1m)
    expect ann.get("/bundles/{id}/files/a.js").body == "shared script"
  })
}

test "an advertiser pages through their bundles, newest first" {
  with_server(() => {
    ann = sign_up("ann")
    for name in ["one", "two", "three"] { _ = upload(ann, name, [("a.js", "script")]) }
    first = ann.get("/bundles?limit=2")
    expect first.text_at("bundles.0.name") == "three" and first.int_at("bundles.size") == 2
    expect ann.get("/bundles?from={first.text_at("next")}").text_at("bundles.0.name") == "one"
  })
}

test "a picture keeps its type, and a page can't run as part of this site" {
  with_server(() => {
    ann = sign_up("ann")
    id = upload(ann, "sale", [("img/é 1%.PNG", "picture"), ("ad.html", "<script>"), ("empty", "")])
      .text_at("id")
    expect ann.get("/bundles/{id}/files/img/%C3%A9%201%25.PNG").header("content-type")
      == "image/png"
    expect ann.get("/bundles/{id}/files/ad.html").header("content-type").starts_with("text/plain")
    expect ann.get("/bundles/{id}/files/empty").body == ""
    expect ann.get("/bundles/{id}/files/missing").status() == 404
  })
}

test "nobody else can tell that Ann has a held bundle" {
  set_time_limit(5m)
  two_worlds.run(with_server, worlds => {
    (ann, bo) = (sign_up("ann"), sign_up("bo"))
    clients.judge(admin(), clients.submit(bo, ["script"]), "condemned")
    _ = worlds.secretly(owner: ann, outsiders: [bo, anonymous()], () => upload(ann, "sale", [
      ("a.js", "script"),
    ]))
  })
}

test "only reviewers can tell how strong the evidence against a held bundle is" {
  set_time_limit(5m)
  two_worlds.run(with_server, worlds => {
    (ann, chief) = (sign_up("ann"), admin())
    clients.judge(chief, clients.submit(ann, ["script", "logo"]), "condemned")
    _ = clients.submit(ann, ["script", "logo", "picture"])
    logo = bundle.digest_of("logo")
    _ = worlds.secretly(owner: chief, outsiders: [ann, anonymous()], () => send_trust(chief, logo))
  })
}

test "a file that's already stored is still written, like a new one" {
  with_server(() => {
    _ = upload(sign_up("ann"), "sale", [("a.js", "shared script")])
    _ = upload(sign_up("bo"), "guess", [("a.js", "shared script")])
    expect count_writes_containing("shared script") == 2
  })
}

test "a bundle's name is its advertiser's own, and may have 200 bytes" {
  with_server(() => {
    (ann, bo) = (sign_up("ann"), sign_up("bo"))
    for person in [ann, bo] {
      expect upload(person, "sale", [("a.js", "script")]).status() == 201
    }

    expect_error(upload(ann, "sale", [("a.png", "logo")]), 409, "name_taken")

    longest = "é".repeat(100)
    expect upload(ann, longest, [("a.js", "script")]).status() == 201
    expect upload(ann, "{longest}x", [("a.js", "script")]).status() == 400
  })
}

test "every list takes a `limit` from 1 to 200" {
  with_server(() => {
    chief = admin()
    by_file = "/review/bundles?file={bundle.digest_of("logo")}&"
    for list in [by_file, "/review/queue?", "/review/trusted?", "/reviewers?", "/bundles?"] {
      expect [0, 1, 200, 201].map(limit => chief.get("{list}limit={limit}").status())
        == [400, 200, 200, 400]
    }
  })
}
