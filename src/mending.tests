import tasks
import server/scenarios { TestClient, anonymous, kill, start, wait }
import ./clients { admin, sign_up, submit, upload, with_server }

with scenarios

const blobs_folder = "data/blobs"

// The library's own names in that folder start with a hyphen.
fn stored_paths() -> List<Text> {
  paths = scenarios.main_host().edit_disk(disk => disk.files.keys())
  paths.filter(path => path.starts_with("{blobs_folder}/") and not path.contains("/-")).sorted()
}

// A number picks a place in the stored copy.
type Damage = cut(u32) | change_byte(u32) | extend | delete | delete_folder

fn damage(path: Str, kind: Damage) {
  var stored = scenarios.read_file_bytes(path) else panic("there's no such copy")
  match kind {
    :cut(at) => scenarios.write_file(path, stored.first_items(at % max(stored.size, 1)))
    :change_byte(at) => if not stored.is_empty() {
      stored[at % stored.size] ^= 1
      scenarios.write_file(path, stored)
    }
    :extend => scenarios.write_file(path, concat([stored, "!"]))
    :delete => scenarios.remove_file(path)
    :delete_folder => scenarios.main_host().edit_disk(disk => {
      disk.files.retain((name, _) => not name.starts_with(blobs_folder))
      disk.folders.retain((name, _) => not name.starts_with(blobs_folder))
    })
  }
}

fn expect_whole(owner: TestClient, reviewer: TestClient, id: Str, path: Str, content: Str) {
  for (client, route) in [(anonymous(), "ads"), (owner, "bundles"), (reviewer, "review/bundles")] {
    reply = client.get("/{route}/{id}/files/{path}")
    expect reply.status() == 200 and reply.body == content
  }
}

const logo = "logo".repeat(512)

test "a good upload mends a damaged copy, for every bundle that has it" {
  kind = each(Damage.cut(100), Damage.change_byte(1_000), Damage.delete, Damage.delete_folder)
  with_server(() => {
    (ann, bo, chief) = (sign_up("ann"), sign_up("bo"), admin())
    hers = upload(ann, "sale", [("logo.png", logo)]).text_at("id")
    scenarios.send_sigterm()
    damage(stored_paths()[0], kind)
    start([])
    expect ann.get("/bundles/{hers}/files/logo.png").status() == 503

    reply = upload(bo, "shoes", [("mine.png", logo)])
    expect reply.status() == 201
    for crashes in [false, true] {
      if crashes {
        kill()
        start([])
      }

      expect_whole(bo, chief, reply.text_at("id"), "mine.png", logo)
      expect_whole(ann, chief, hers, "logo.png", logo)
    }

    wait(1m)
    expect stored_paths().size == 1
  })
}

test "a repeated upload mends its file, and releases nothing" {
  with_server(() => {
    (cy, chief) = (sign_up("cy"), admin())
    original = submit(sign_up("bo"), ["script"])
    clients.blame(chief, original, ["script"])
    held = submit(cy, ["script"])
    report = chief.get("/review/bundles/{original}").body
    damage(stored_paths()[0], :delete)

    again = upload(cy, "script", [("0.js", "script")])
    expect again.status() == 200 and again.text_at("id") == held
    expect again.text_at("status") == "held"
    expect chief.get("/review/bundles/{original}").body == report
    for id in [original, held] {
      expect chief.get("/review/bundles/{id}/files/0.js").body == "script"
      expect anonymous().get("/ads/{id}/files/0.js").status() == 404
    }
  })
}

test "a file's ETag only changes when it's mended, and a refused upload mends nothing" {
  with_server(() => {
    (ann, bo) = (sign_up("ann"), sign_up("bo"))
    hers = "/bundles/{upload(ann, "sale", [("logo.png", logo)]).text_at("id")}/files/logo.png"
    tag = ann.get(hers).header("etag")
    expect upload(bo, "sale", [("mine.png", logo)]).status() == 201
    expect ann.get(hers).header("etag") == tag

    wait(1m)
    damage(stored_paths()[0], :delete)
    expect upload(bo, "sale", [("other.png", logo)]).status() == 409
    expect ann.get(hers).status() == 503

    expect upload(bo, "sale", [("mine.png", logo)]).status() == 200
    mended = ann.get(hers)
    expect mended.status() == 200 and mended.body == logo and mended.header("etag") != tag
  })
}

// The two short ones have the same size, and the long one takes several reads.
table Content  | text: Text {
  empty        | ""
  script       | "alert(1)"
  other_script | "alert(2)"
  picture      | "pixel".repeat(30_000)
}

type Person = ann | bo

// An upload that a person has sent before is a repeat. A number picks one of the stored copies.
type Step = upload(Person, [Content; 2]) | damage(u8, Damage) | swap(u8, u8) | crash
type Steps = List<Step> where it.size <= 10

data Sent { id: Text, owner: Person, contents: [Content; 2] }

// Each of these files comes back from every bundle that has it.
fn expect_all_whole(bundles: [Sent], wanted: [Content], people: [TestClient], chief: TestClient) {
  for sent in bundles {
    for i, content in sent.contents {
      if wanted.has(content) {
        expect_whole(people[Int(sent.owner)], chief, sent.id, "{i}.js", content.text)
      }
    }
  }
}

fn swap_copies(one: Str, other: Str) {
  contents = [one, other].map(path => scenarios.read_file_bytes(path) else panic("no such copy"))
  scenarios.write_file(one, contents[1])
  scenarios.write_file(other, contents[0])
}

// After the steps, every file is uploaded again, so all have to be whole and stored once.
fn expect_uploads_come_back(steps: [Step]) {
  opening: List<Step> = [:upload(:ann, [:empty, :script]), :upload(:ann, [:other_script, :picture])]
  with_server(() => {
    (people, chief) = (Person.all.map(person => sign_up(person.name)), admin())
    var bundles = List<Sent>()
    for step in opening + steps + opening {
      paths = stored_paths()
      match step {
        :upload(owner, contents) => {
          files = List.filled_by(contents.size, i => ("{i}.js", copy contents[i].text))
          id = upload(people[Int(owner)], "{contents}", files).text_at("id")
          bundles.push_unique(Sent { id, owner, contents })
          expect_all_whole(bundles, contents, people, chief)
          wait(5s)  // A copy that's no longer needed is deleted after the reply.
        }
        :damage(number, kind) => if not paths.is_empty() {
          damage(paths[number % paths.size], kind)
        }
        :swap(one, other) => if not paths.is_empty() {
          swap_copies(paths[one % paths.size], paths[other % paths.size])
        }
        :crash => {
          kill()
          start([])
        }
      }
    }

    expect_all_whole(bundles, Content.all, people, chief)
    expect stored_paths().size == Content.all.size
  })
}

test "whatever has happened to the stored copies, an upload comes back whole" (steps: Steps) {
  set_time_limit(2m)
  expect_uploads_come_back(steps)
}

test "each kind of damage to each kind of file is mended" {
  set_time_limit(2m)
  number = each(u8(0), 1, 2, 3)
  kind = each(Damage.cut(0), Damage.cut(1), Damage.change_byte(0), Damage.extend, Damage.delete)
  expect_uploads_come_back([:damage(number, kind)])
}

test "a copy that has become another file's is mended" {
  set_time_limit(2m)
  expect_uploads_come_back([:swap(each(u8(0), 1, 2), each(u8(1), 2, 3))])
}

test "a whole copy is left alone, so it stays on its first uploader's quota" {
  with_server(() => {
    (ann, bo) = (sign_up("ann"), sign_up("bo"))
    files = Content.all.map(content => ("{content.name}.js", copy content.text))
    expect upload(ann, "sale", files).status() == 201
    (paths, rows) = (stored_paths(), scenarios.stored_rows("catalog.files"))
    expect upload(bo, "sale", files).status() == 201 and upload(ann, "sale", files).status() == 200
    wait(1m)
    expect stored_paths() == paths and scenarios.stored_rows("catalog.files") == rows
  })
}

test "uploads that mend a file at the same time leave one whole copy" {
  with_server(() => {
    (people, chief) = ([sign_up("ann"), sign_up("bo")], admin())
    _ = submit(people[0], ["script"])
    damage(stored_paths()[0], :change_byte(0))
    replies = simulate(only: [], () => tasks.map_index(2, i => {
      upload(people[i], "twins", [("a.js", "script"), ("b.js", "script")])
    }))

    wait(1m)
    expect stored_paths().size == 1
    for i, reply in replies {
      expect_whole(people[i], chief, reply.text_at("id"), "b.js", "script")
    }
  })
}

test "whatever fails while a copy is mended, an accepted upload comes back" {
  with_server(() => {
    (ann, bo, chief) = (sign_up("ann"), sign_up("bo"), admin())
    hers = submit(ann, ["script"])
    damage(stored_paths()[0], :change_byte(0))
    first = simulate(() => upload(bo, "sale", [("a.js", "script")]))
    if first.end is :status(201) { expect_whole(ann, chief, hers, "0.js", "script") }

    his = upload(bo, "sale", [("a.js", "script")]).text_at("id")
    expect_whole(bo, chief, his, "a.js", "script")
    expect_whole(ann, chief, hers, "0.js", "script")
  })
}
