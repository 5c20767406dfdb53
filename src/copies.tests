import tasks
import server/scenarios { Reply, TestClient, anonymous, kill, start }
import ./bundle { digest_of }
import ./clients {
  admin, blame, blaming, clearing, condemn_copies_of, distrust_file, expect_scored, judge,
  listed_ids, send_reversal, send_trust, send_verdict, sign_up, statuses, submit, submit_copies,
  trust_file, undo_verdict, upload_copies, use_up, with_field, with_server,
}

with scenarios

const script: Digest = digest_of("script")
const nothing_left = `{"bundles":[],"remaining":0}`

fn expect_condemned(reply: Reply, ids: [Text], remaining: Int = 0) {
  expect reply.status() == 200
  answer = json.decode<Condemned>(reply.body)
  expect answer.bundles.map(it => it.id) == ids and answer.remaining == remaining
  expect answer.bundles.all(it => it.status is :condemned)
}

fn in_file_report(reviewer: TestClient, content: Str, field: Str) -> Int {
  reviewer.get("/review/files/{digest_of(content)}").int_at(field)
}

test "one call gives each held copy an ordinary verdict" {
  with_server(() => {
    (ids, chief) = (submit_copies(32), admin())
    blame(chief, ids[0], ["script"])
    caller = chief.get("/review/bundles/{ids[0]}").text_at("verdict.reviewer")
    queued = chief.get("/review/queue").json_at("bundles")

    reply = condemn_copies_of(chief, "script", `{"reason":"scam ring"}`)
    expect_condemned(reply, ids[1..])
    expect reply.json_at("bundles") == queued.replace(`"held"`, `"condemned"`)
    if each(false, true) {
      kill()
      start([])
    }

    expect listed_ids(chief, "/review/queue?") == []
    for id in ids[1..] {
      report = chief.get("/review/bundles/{id}")
      expect report.text_at("verdict.reviewer") == caller
      expect report.text_at("verdict.reason") == "scam ring"
      expect report.json_at("blame") == json.encode([script]) and report.int_at("score") == 100
    }

    expect in_file_report(chief, "script", "blamed_bundles") == 32
    expect condemn_copies_of(chief, "script").body == nothing_left
  })
}

test "standing verdicts and the copies' other files are left alone" {
  with_server(() => {
    (ann, bo) = (submit(sign_up("ann"), ["logo"]), submit(sign_up("bo"), ["script"]))
    (dee, cy) = (submit(sign_up("dee"), ["script"]), submit(sign_up("cy"), ["script", "logo"]))
    chief = admin()
    first = send_verdict(chief, bo, with_field(blaming(["script"]), "reason", "first"))
    judge(chief, dee, "cleared")

    expect_condemned(condemn_copies_of(chief, "script"), [cy])
    expect chief.get("/review/bundles/{cy}").text_at("verdict.reason") == ""
    expect chief.get("/review/bundles/{bo}").json_at("verdict") == first.json_at("verdict")
    expect_scored(chief, [dee], 100, "cleared")
    expect_scored(chief, [ann], 0, "unreviewed")
    expect in_file_report(chief, "logo", "condemned_bundles") == 0
  })
}

test "a copy's verdict outlasts the first one, and is reversed by itself" {
  with_server(() => {
    (ann, bo) = (submit(sign_up("ann"), ["logo"]), submit(sign_up("bo"), ["script", "logo"]))
    (cy, chief) = (submit(sign_up("cy"), ["script"]), admin())
    blame(chief, bo, ["script", "logo"])
    expect_condemned(condemn_copies_of(chief, "script"), [cy])
    expect_scored(chief, [ann], 100, "held")

    undo_verdict(chief, bo)
    expect_scored(chief, [ann], 0, "unreviewed")
    expect_scored(chief, [bo], 100, "held")
    expect statuses(chief, [cy]) == ["condemned"]
    undo_verdict(chief, cy)
    expect_scored(chief, [ann, bo, cy], 0, "unreviewed")
  })
}

test "the copies' verdicts count the advertisers afresh, and a later copy is only held" {
  with_server(() => {
    (ids, chief) = (submit_copies(2), admin())
    blame(chief, ids[0], ["script"])
    dee = submit(sign_up("dee"), ["script"])
    expect_condemned(condemn_copies_of(chief, "script"), [ids[1], dee])

    expect_scored(chief, [submit(sign_up("eve"), ["script"])], 100, "held")
    expect in_file_report(chief, "script", "advertisers_when_condemned") == 2
    undo_verdict(chief, ids[0])
    expect in_file_report(chief, "script", "advertisers_when_condemned") == 3
  })
}

test "a call condemns the oldest 200 copies, and counts the rest" {
  with_server(() => {
    (ids, chief) = (upload_copies(sign_up("ann"), 205), admin())
    blame(chief, submit(sign_up("bo"), ["script"]), ["script"])
    expect_condemned(condemn_copies_of(chief, "script"), ids[..200], remaining: 5)
    expect_scored(chief, ids[200..], 100, "held")
    expect_condemned(condemn_copies_of(chief, "script"), ids[200..])
  })
}

// These refusals come first, whatever is known of the file.
fn expect_bad_calls_refused(reviewer: TestClient, advertiser: TestClient) {
  expect condemn_copies_of(anonymous(), "script").status() == 401
  expect condemn_copies_of(advertiser, "script").status() == 403
  expect reviewer.post("/review/files/{script.upper_ascii()}/condemn", `{}`).status() == 404
  bodies: List<Text> = [
    json.object().put("reason", "a".repeat(2_001)).finish(),
    json.object().put("blame", [script]).finish(),
    `{"reason":null}`,
    "",
  ]

  for body in bodies {
    expect condemn_copies_of(reviewer, "script", body).status() == 400
    expect send_trust(reviewer, script, body).status() == 400
  }
}

test "condemning copies takes a reviewer, and a blamed file that isn't trusted" {
  with_server(() => {
    (cy, chief) = (sign_up("cy"), admin())
    (original, held) = (submit(sign_up("bo"), ["script"]), submit(cy, ["script"]))
    judge(chief, original, "condemned")
    expect condemn_copies_of(chief, "script").status() == 409
    expect condemn_copies_of(chief, "logo").status() == 409
    expect_bad_calls_refused(chief, cy)
    expect_scored(chief, [held], 90, "held")

    blame(chief, original, ["script"])
    trust_file(chief, "script")
    expect condemn_copies_of(chief, "script").status() == 409
    distrust_file(chief, "script")
    expect_bad_calls_refused(chief, cy)
    expect_scored(chief, [held], 100, "held")
  })
}

test "the caller's own copies stay held for another reviewer, and aren't counted" {
  with_server(() => {
    chief = admin()
    oldest = submit(chief, ["script"])
    others = upload_copies(sign_up("ann"), 202)
    newest = submit(chief, ["script", "logo"])
    blame(chief, others[0], ["script"])

    expect_condemned(condemn_copies_of(chief, "script"), others[1..201], remaining: 1)
    expect_condemned(condemn_copies_of(chief, "script"), others[201..])
    expect condemn_copies_of(chief, "script").body == nothing_left
    expect_scored(chief, [oldest, newest], 100, "held")
    expect_condemned(condemn_copies_of(clients.new_reviewer("sam"), "script"), [oldest, newest])
  })
}

test "whatever fails, a call's verdicts are saved together or not at all" {
  with_server(() => {
    (ids, chief) = (upload_copies(sign_up("ann"), 4), admin())
    blame(chief, ids[0], ["script"])
    reply = simulate(() => condemn_copies_of(chief, "script"))

    is_saved = statuses(chief, ids[1..]).has("condemned")
    if reply.end is :status(200) { expect is_saved }
    expect statuses(chief, ids[1..]).all(it => it == if is_saved { "condemned" } else { "held" })
    expect_condemned(condemn_copies_of(chief, "script"), if is_saved { ids[..0] } else { ids[1..] })
    expect in_file_report(chief, "script", "blamed_bundles") == 4
  })
}

test "racing calls condemn each copy once, and never overrule a clearance" {
  with_server(() => {
    (ids, reviewers) = (upload_copies(sign_up("ann"), 4), [admin(), clients.new_reviewer("sam")])
    blame(reviewers[0], ids[0], ["script"])
    replies = simulate(only: [], () => tasks.map_index(3, i => {
      if i < reviewers.size { return condemn_copies_of(reviewers[i], "script") }
      send_verdict(reviewers[0], ids[3], clearing)
    }))

    listed = replies[..2].flat_map(reply => json.decode<Condemned>(reply.body).bundles)
    condemned = listed.map(it => it.id)
    expect condemned == ids[1..] or condemned == ids[1..3]
    expect statuses(reviewers[0], ids[1..]) == ["condemned", "condemned", "cleared"]
  })
}

test "a call that races the end of the blame condemns every copy or is refused" {
  with_server(() => {
    (ids, chief) = (upload_copies(sign_up("ann"), 3), admin())
    blame(chief, ids[0], ["script"])
    replies = simulate(only: [], () => tasks.map_index(2, i => {
      if i == 0 { return condemn_copies_of(chief, "script") }
      send_reversal(chief, ids[0])
    }))

    if replies[0].status() == 409 {
      expect_scored(chief, ids, 0, "unreviewed")
    } else {
      expect_condemned(replies[0], ids[1..])
      expect statuses(chief, ids) == ["held", "condemned", "condemned"]
    }
  })
}

test "one call condemns 200 of the largest bundles" {
  set_time_limit(5m)
  with_server(() => {
    (ann, chief) = (sign_up("ann"), admin())
    files = List.filled_by(200, i => ("{i}.js", "trick {i}"))
    ids = upload_copies(ann, 201, files)
    blame(chief, ids[0], files.map(file => file.1))
    body = json.object().put("reason", "a".repeat(2_000)).finish()
    expect_condemned(condemn_copies_of(chief, "trick 0", body), ids[1..])
  })
}

test "on a full disk, a large call is refused whole, and leaves room to stop an ad" {
  set_time_limit(2m)
  with_server(() => {
    (ann, chief) = (sign_up("ann"), admin())
    files = List.filled_by(40, i => ("{i}.js", "trick {i}"))
    many = upload_copies(ann, 201, files)
    few = upload_copies(ann, 3)
    blame(chief, many[0], ["trick 0"])
    use_up(:disk, ann)

    body = json.object().put("reason", "a".repeat(2_000)).finish()
    expect condemn_copies_of(chief, "trick 0", body).status() == 507
    expect in_file_report(chief, "trick 0", "blamed_bundles") == 1
    blame(chief, few[0], ["script"])
    expect_condemned(condemn_copies_of(chief, "script"), few[1..])
  })
}
