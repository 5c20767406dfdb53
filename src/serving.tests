import tasks
import server/scenarios { anonymous }
import ./clients {
  Resource, admin, condemning, distrust_file, judge, send_verdict, sign_up, submit, trust_file,
  undo_verdict, upload_copies, use_up, with_server,
}
import ./fixtures
import ./proposal { Proposal, ProposedRuling }

with scenarios

fn is_served(id: Str) -> Bool {
  status = anonymous().get("/ads/{id}").status()
  expect status is 200 | 404
  expect anonymous().get("/ads/{id}/files/0.js").status() == status
  status == 200
}

test "an ad is served unless it's held or condemned" {
  with_server(() => {
    (ann, chief) = (sign_up("ann"), admin())
    ids = List.filled_by(3, i => submit(ann, ["trick", "picture {i}"]))
    expect ids.map(is_served) == [true, true, true]

    judge(chief, ids[0], "condemned")
    expect ids.map(is_served) == [false, false, false]
    judge(chief, ids[1], "cleared")
    expect ids.map(is_served) == [false, true, false]
    undo_verdict(chief, ids[0])
    expect ids.map(is_served) == [true, true, true]
  })
}

test "no cache may keep an ad, since it would outlive a hold" {
  with_server(() => {
    id = submit(sign_up("ann"), ["script"])
    for path in ["/ads/{id}", "/ads/{id}/files/0.js"] {
      expect anonymous().get(path).header("cache-control").contains("no-store")
    }
  })
}

test "a held ad's file can't be revalidated or resumed" {
  with_server(() => {
    ann = sign_up("ann")
    path = "/ads/{submit(ann, ["trick", "picture"])}/files/0.js"
    tag = anonymous().get(path).header("etag")
    revalidating = anonymous().with_header("if-none-match", tag)
    resuming = anonymous().with_header("if-range", tag).with_header("range", "bytes=1-")
    expect revalidating.get(path).status() == 304 and resuming.get(path).status() == 206

    judge(admin(), submit(ann, ["trick"]), "condemned")
    expect revalidating.get(path).status() == 404 and resuming.get(path).status() == 404
  })
}

test "a bad ad can be stopped when the disk is full" {
  with_server(() => {
    (ann, chief) = (sign_up("ann"), admin())
    id = submit(ann, ["trick"])
    use_up(:disk, ann)
    judge(chief, id, "condemned")
    expect not is_served(id)
  })
}

test "an advertiser is told of a hold, but not of the evidence" {
  with_server(() => {
    (ann, bo) = (sign_up("ann"), sign_up("bo"))
    (original, related) = (submit(ann, ["trick"]), submit(bo, ["trick", "picture"]))
    earlier = bo.get("/bundles/{related}").body
    judge(admin(), original, "condemned")
    expect earlier.contains("unreviewed")
    expect bo.get("/bundles/{related}").body == earlier.replace("unreviewed", "held")
  })
}

test "advertisers and the public aren't shown blame, or how many advertisers have a file" {
  with_server(() => {
    (ann, bo) = (sign_up("ann"), sign_up("bo"))
    (bad, honest) = (submit(ann, ["trick", "logo"]), submit(ann, ["logo"]))
    (own, public) = (ann.get("/bundles/{bad}").body, anonymous().get("/ads/{honest}").body)
    _ = submit(bo, ["trick", "logo"])
    clients.blame(admin(), bad, ["trick"])
    expect ann.get("/bundles/{bad}").body == own.replace("unreviewed", "condemned")
    expect anonymous().get("/ads/{honest}").body == public
  })
}

test "a banned ad can't free itself by returning under many accounts" {
  with_server(() => {
    judge(admin(), submit(sign_up("ann"), ["trick"]), "condemned")
    comebacks = List.filled_by(20, i => submit(sign_up("alias{i}"), ["trick"]))
    expect not comebacks.any(is_served)
  })
}

test "an ad that was banned under twelve accounts can't return under another" {
  with_server(() => {
    chief = admin()
    banned = List.filled_by(12, i => submit(sign_up("alias{i}"), ["trick"]))
    for id in banned { judge(chief, id, "condemned") }
    expect not is_served(submit(sign_up("ann"), ["trick"]))
  })
}

test "an advertiser can't release a held ad by getting decoys cleared" {
  with_server(() => {
    (bo, chief) = (sign_up("bo"), admin())
    judge(chief, submit(sign_up("ann"), ["trick"]), "condemned")
    comeback = submit(bo, ["trick"])
    for i in 0..3 { judge(chief, submit(bo, ["trick", "decoy {i}"]), "cleared") }
    expect not is_served(comeback)
  })
}

test "copies that arrive while the verdict is being given are held" {
  with_server(() => {
    (people, chief) = ([sign_up("ann"), sign_up("bo")], admin())
    original = submit(people[0], ["trick"])
    ids = simulate(only: [], () => tasks.map_index(3, i => {
      if i < people.size { return submit(people[i], ["trick", "picture"]) }
      judge(chief, original, "condemned")
      copy original
    }))

    expect not ids.any(is_served)
  })
}

test "whatever fails, a verdict and its holds take effect together" {
  with_server(() => {
    (ann, chief) = (sign_up("ann"), admin())
    (original, related) = (submit(ann, ["trick"]), submit(ann, ["trick", "picture"]))
    reply = simulate(() => send_verdict(chief, original, condemning))
    expect is_served(related) == is_served(original)
    if reply.end is :status(200) { expect not is_served(original) }
  })
}

test "a reviewer can log in and change any decision when the disk or the memory is full" {
  resource = each(Resource.all)
  with_server(() => {
    ann = sign_up("ann")
    (original, related) = (submit(ann, ["trick"]), submit(ann, ["trick", "picture"]))
    use_up(resource, ann)
    chief = admin()
    preview = clients.ask_preview(chief, original, condemning)
    expect preview.int_at("would_hold.count") == 1
    judge(chief, original, "condemned")
    trust_file(chief, "trick")
    expect is_served(related)
    distrust_file(chief, "trick")
    expect not is_served(related)
    judge(chief, related, "cleared")
    undo_verdict(chief, related)
    expect not is_served(related)
  })
}

test "the largest bundles can be judged when the disk or the memory is full" {
  resource = each(Resource.all)
  with_server(() => {
    (ann, chief) = (sign_up("ann"), admin())
    files = List.filled_by(200, i => ("{i}.js", "trick {i}"))
    ids = upload_copies(ann, 2, files)
    use_up(resource, ann)
    for ruling in ["cleared", "condemned"] {
      for id in ids { judge(chief, id, ruling) }
    }

    // The first of these only lowers counts, and the second removes their rows.
    for id in ids { undo_verdict(chief, id) }
  })
}

test "serving an ad doesn't visit the judged bundles that share its file" {
  var state = State {}
  for i in 0..4_000 {
    id = fixtures.add_bundle(edit state.catalog, "account {i}", ["library"])
    ruling: ProposedRuling = if i % 2 == 0 { :condemned } else { :cleared }
    state.decisions.judge(fixtures.reviewer_tx(), state.catalog, id, Proposal { ruling })
  }

  id = fixtures.add_bundle(edit state.catalog, "ann", ["library"])
  tasks.isolated(limits: tasks.Limits { cpu: :total(250ms) }, () => {
    for _ in 0..1_000 { expect find_served(state, id).advertiser == "ann" }
  })
}

test "refusing an ad doesn't visit the verdicts that blame its file" {
  var state = State {}
  blaming = Proposal { ruling: :condemned, blame: [bundle.digest_of("trick")] }
  for i in 0..4_000 {
    id = fixtures.add_bundle(edit state.catalog, "account {i}", ["trick"])
    state.decisions.judge(fixtures.reviewer_tx(), state.catalog, id, blaming)
  }

  id = fixtures.add_bundle(edit state.catalog, "ann", ["trick"])
  tasks.isolated(limits: tasks.Limits { cpu: :total(250ms) }, () => {
    for _ in 0..1_000 {
      expect find_served(state, id) fails error.Error { status: 404, .. }
    }
  })
}

test "a file's type comes from the extension of its own name" {
  types: List<(Text, Text)> = [
    ("a.jpg", "image/jpeg"),
    ("a.JPEG", "image/jpeg"),
    ("a.gif", "image/gif"),
    ("a.webp", "image/webp"),
    ("a.js", "text/plain"),
    ("a.css", "text/plain"),
    ("a.svg", "application/octet-stream"),
    ("png", "application/octet-stream"),
    ("img.png/a", "application/octet-stream"),
  ]

  with_server(() => {
    files: List<(Text, Text)> = types.map(((path, _)) => (path, "script"))
    id = clients.upload(sign_up("ann"), "sale", files).text_at("id")
    for (path, expected) in types {
      expect anonymous().get("/ads/{id}/files/{path}").header("content-type").cut(';').0 == expected
    }
  })
}
