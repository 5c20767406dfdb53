import server/scenarios { TestClient, anonymous, count_files_containing, kill, start, wait }
import ./clients { admin, sign_up, submit, upload, with_server }

with scenarios

const blobs_folder = "data/blobs"

// The library's own names in that folder start with a hyphen.
fn stored_paths() -> List<Text> {
  paths = scenarios.main_host().edit_disk(disk => disk.files.keys())
  paths.filter(path => path.starts_with("{blobs_folder}/") and not path.contains("/-")).sorted()
}

// A number picks a place in the stored copy.
type Damage = cut(u16) | change_byte(u16) | delete | delete_folder

fn damage(path: Str, kind: Damage) {
  var stored = scenarios.read_file_bytes(path) else panic("there's no such copy")
  match kind {
    :cut(at) => scenarios.write_file(path, stored.first_items(at % max(stored.size, 1)))
    :change_byte(at) => if not stored.is_empty() {
      stored[at % stored.size] ^= 1
      scenarios.write_file(path, stored)
    }
    :delete => scenarios.remove_file(path)
    :delete_folder => scenarios.main_host().edit_disk(disk => {
      disk.files.retain((name, _) => not name.starts_with(blobs_folder))
      disk.folders.retain((name, _) => not name.starts_with(blobs_folder))
    })
  }
}

fn expect_whole(owner: TestClient, reviewer: TestClient, id: Str, path: Str, content: Str) {
  for (client, route) in [(anonymous(), "ads"), (owner, "bundles"), (reviewer, "review/bundles")] {
    reply = client.get("/{route}/{id}/files/{path}")
    expect reply.status() == 200 and reply.body == content
  }
}

const logo = "logo".repeat(512)

test "a good upload mends a damaged copy, for every bundle that has it" {
  kind = each(Damage.cut(100), Damage.change_byte(1_000), Damage.delete, Damage.delete_folder)
  with_server(() => {
    (ann, bo, rae) = (sign_up("ann"), sign_up("bo"), admin())
    hers = upload(ann, "sale", [("logo.png", logo)]).text_at("id")
    scenarios.send_sigterm()
    damage(stored_paths()[0], kind)
    start([])
    expect ann.get("/bundles/{hers}/files/logo.png").status() == 503

    reply = upload(bo, "shoes", [("mine.png", logo)])
    expect reply.status() == 201
    for crashes in [false, true] {
      if crashes {
        kill()
        start([])
      }

      expect_whole(bo, rae, reply.text_at("id"), "mine.png", logo)
      expect_whole(ann, rae, hers, "logo.png", logo)
    }

    wait(1m)
    expect stored_paths().size == 1
  })
}

test "a repeated upload mends its file, and releases nothing" {
  with_server(() => {
    (cy, rae) = (sign_up("cy"), admin())
    original = submit(sign_up("bo"), ["script"])
    clients.blame(rae, original, ["script"])
    held = submit(cy, ["script"])
    report = rae.get("/review/bundles/{original}").body
    damage(stored_paths()[0], :delete)

    again = upload(cy, "script", [("0.js", "script")])
    expect again.status() == 200 and again.text_at("id") == held
    expect again.text_at("status") == "held"
    expect rae.get("/review/bundles/{original}").body == report
    for id in [original, held] {
      expect rae.get("/review/bundles/{id}/files/0.js").body == "script"
      expect anonymous().get("/ads/{id}/files/0.js").status() == 404
    }
  })
}
