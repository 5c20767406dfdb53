import tasks
import server/scenarios { TestClient, kill, start }
import ./bundle { digest_of }
import ./clients {
  admin, ask_preview, blame, blaming, clearing, condemning, distrust_file, expect_error,
  expect_refused, expect_scored, in_evidence, judge, replacing, reversing, send_distrust,
  send_reversal, send_trust, send_verdict, sign_up, statuses, submit, submit_copies, trust_file,
  undo_verdict, with_field, with_server,
}

with scenarios

test "a banned ad that returns under another account is held, and reviewers see why" {
  with_server(() => {
    (ann, bo, chief) = (sign_up("ann"), sign_up("bo"), admin())
    original = submit(ann, ["trick", "logo"])
    honest = submit(bo, ["shoes"])
    judge(chief, original, "condemned")

    comeback = submit(bo, ["new logo", "padding", "more padding", "trick"])
    expect statuses(chief, [original, honest, comeback]) == ["condemned", "unreviewed", "held"]

    report = chief.get("/review/bundles/{comeback}")
    expect report.int_at("score") == 100 and report.int_at("evidence.size") == 1
    expect report.text_at("evidence.0.digest") == report.text_at("files.3.digest")
    expect report.text_at("evidence.0.sources.0") == original
    expect chief.get("/review/bundles/{comeback}/files/3.js").body == "trick"
    expect bo.get("/review/bundles/{comeback}").status() == 403
  })
}

test "suspicion doesn't spread from a bundle that's merely held" {
  with_server(() => {
    (ann, chief) = (sign_up("ann"), admin())
    chain = [submit(ann, ["a"]), submit(ann, ["a", "b"]), submit(ann, ["b"])]
    judge(chief, chain[0], "condemned")
    expect statuses(chief, chain) == ["condemned", "held", "unreviewed"]
    judge(chief, chain[1], "condemned")
    expect statuses(chief, chain) == ["condemned", "condemned", "held"]
  })
}

test "reversing a condemnation releases only what the other one doesn't hold" {
  with_server(() => {
    (ann, chief) = (sign_up("ann"), admin())
    (first, second) = (submit(ann, ["a", "both"]), submit(ann, ["b", "both"]))
    others = [submit(ann, ["a"]), submit(ann, ["b"]), submit(ann, ["both"])]
    for id in [first, second] { judge(chief, id, "condemned") }
    expect statuses(chief, others) == ["held", "held", "held"]

    undo_verdict(chief, first)
    expect statuses(chief, others) == ["unreviewed", "held", "held"]
    expect statuses(chief, [first]) == ["held"]
  })
}

test "clearances discount a file, until they're reversed" {
  with_server(() => {
    (original, chief) = (submit(sign_up("ann"), ["script"]), admin())
    judge(chief, original, "condemned")
    ids = [original] + submit_copies(4)
    for id in ids[2..] { judge(chief, id, "cleared") }
    expect statuses(chief, ids) == ["condemned", "unreviewed", "cleared", "cleared", "cleared"]
    undo_verdict(chief, ids[4])
    expect statuses(chief, ids) == ["condemned", "held", "cleared", "cleared", "held"]
  })
}

test "a verdict needs a bundle and a ruling, and keeps its reason" {
  with_server(() => {
    (id, chief) = (submit(sign_up("ann"), ["a"]), admin())
    expect send_verdict(chief, "nothing", clearing).status() == 404
    expect send_reversal(chief, "nothing").status() == 404
    expect send_verdict(chief, id, `{"ruling":"held"}`).status() == 400
    expect send_verdict(chief, id, `{"ruling":"cleared","reason":"fine"}`).text_at("verdict.reason")
      == "fine"
  })
}

test "a trusted file doesn't count, for as long as it's trusted" {
  with_server(() => {
    (ann, chief) = (sign_up("ann"), admin())
    library = bundle.digest_of("library")
    expect send_trust(chief, library, `{"reason":"a common player"}`).status() == 200
    expect chief.get("/review/trusted").text_at("files.0.trusted.reason") == "a common player"

    judge(chief, submit(ann, ["library", "trick"]), "condemned")
    others = [submit(ann, ["library", "shoes"]), submit(ann, ["library", "trick", "shoes"])]
    expect statuses(chief, others) == ["unreviewed", "held"]
    expect chief.get("/review/bundles/{others[1]}").int_at("evidence.size") == 1
    expect chief.get("/review/files/{library}").int_at("weight") == 0

    expect send_distrust(chief, library).int_at("weight") == 100
    expect statuses(chief, others) == ["held", "held"]
    expect chief.get("/review/trusted").int_at("files.size") == 0

    expect send_trust(ann, library).status() == 403
    expect send_trust(chief, library.upper_ascii()).status() == 404
    trust_file(chief, "library")
    expect statuses(chief, others) == ["unreviewed", "held"]
  })
}

test "a second banned advertiser tips a widespread file, until either ban is reversed" {
  with_server(() => {
    (ids, chief) = (submit_copies(12), admin())
    judge(chief, ids[0], "condemned")
    expect_scored(chief, ids[1..], 47, "unreviewed")
    judge(chief, ids[1], "condemned")
    expect_scored(chief, ids[2..], 50, "held")
    undo_verdict(chief, ids[0])
    expect_scored(chief, ids[..1] + ids[2..], 47, "unreviewed")
  })
}

test "twelve banned advertisers count as one" {
  with_server(() => {
    (ids, chief) = (submit_copies(12), admin())
    for id in ids { judge(chief, id, "condemned") }
    reply = clients.upload(sign_up("ann"), "sale", [("a.js", "script")])
    expect reply.status() == 201 and reply.text_at("status") == "held"

    comeback = reply.text_at("id")
    expect_scored(chief, [comeback], 100, "held")
    expect in_evidence(chief, comeback, "advertisers_when_condemned") == 12
    expect in_evidence(chief, comeback, "condemned_advertisers") == 12

    lifted = ids[each(0..12)]
    undo_verdict(chief, lifted)
    expect_scored(chief, [lifted, comeback], 90, "held")
  })
}

test "one advertiser's banned bundles count once" {
  with_server(() => {
    (others, ann, chief) = (submit_copies(11), sign_up("ann"), admin())
    banned = List.filled_by(3, i => submit(ann, ["script", "picture {i}"]))
    for id in banned { judge(chief, id, "condemned") }
    expect_scored(chief, others, 47, "unreviewed")
    expect in_evidence(chief, others[0], "condemned_bundles") == 3
    expect in_evidence(chief, others[0], "condemned_advertisers") == 1
  })
}

test "advertisers who came after the first ban count like any other" {
  with_server(() => {
    chief = admin()
    for name in ["ann", "bo", "cy"] { judge(chief, submit(sign_up(name), ["script"]), "condemned") }
    comeback = submit(sign_up("dee"), ["script"])
    expect_scored(chief, [comeback], 100, "held")
    expect in_evidence(chief, comeback, "advertisers_when_condemned") == 1
    expect in_evidence(chief, comeback, "condemned_advertisers") == 3
  })
}

test "one advertiser's cleared bundles discount a file once, until the last is reversed" {
  with_server(() => {
    (bo, chief) = (sign_up("bo"), admin())
    judge(chief, submit(sign_up("ann"), ["script"]), "condemned")
    decoys = List.filled_by(3, i => submit(bo, ["script", "picture {i}"]))
    comeback = submit(bo, ["script"])
    for id in decoys { judge(chief, id, "cleared") }
    expect_scored(chief, [comeback], 66, "held")
    expect in_evidence(chief, comeback, "cleared_bundles") == 3
    expect in_evidence(chief, comeback, "cleared_advertisers") == 1

    judge(chief, submit(sign_up("cy"), ["script"]), "cleared")
    expect_scored(chief, [comeback], 50, "held")
    judge(chief, submit(sign_up("dee"), ["script"]), "cleared")
    expect_scored(chief, [comeback], 40, "unreviewed")

    for id in decoys[..2] { undo_verdict(chief, id) }
    expect_scored(chief, [comeback], 40, "unreviewed")
    undo_verdict(chief, decoys[2])
    expect_scored(chief, [comeback], 50, "held")
    kill()
    start([])
    expect_scored(chief, [comeback], 50, "held")
  })
}

test "verdicts on one advertiser's bundles all count when they're given at the same time" {
  with_server(() => {
    (bo, chief) = (sign_up("bo"), admin())
    judge(chief, submit(sign_up("ann"), ["script"]), "condemned")
    ids = List.filled_by(3, i => submit(bo, ["script", "picture {i}"]))
    judge(chief, ids[0], "cleared")
    _ = simulate(only: [], () => tasks.map_index(3, i => {
      if i == 0 { undo_verdict(chief, ids[i]) } else { judge(chief, ids[i], "cleared") }
    }))

    undo_verdict(chief, ids[1])
    expect_scored(chief, ids[..2], 66, "held")
    undo_verdict(chief, ids[2])
    expect_scored(chief, ids, 100, "held")
  })
}

test "a reviewer can't lift their own ban, and an admin can't judge their own bundle" {
  with_server(() => {
    (ann, chief) = (sign_up("ann"), admin())
    id = submit(ann, ["script"])
    banned = send_verdict(chief, id, `{"ruling":"condemned","reason":"a trick"}`)
    expect chief.put("/reviewers/{banned.text_at("advertiser")}", "").status() == 204

    expect send_verdict(ann, id, clearing).status() == 403
    expect send_verdict(ann, id, `{"ruling":"condemned","reason":"a slip"}`).status() == 403
    expect send_reversal(ann, id).status() == 403
    expect chief.get("/review/bundles/{id}").body == banned.body

    judge(ann, submit(sign_up("bo"), ["script"]), "condemned")
    judge(chief, id, "cleared")

    own = submit(chief, ["script"])
    expect send_verdict(chief, own, clearing).status() == 403
    expect send_reversal(chief, own).status() == 403
    expect statuses(chief, [own]) == ["held"]
  })
}

test "a reviewer may judge others' bundles and trust files, even if that releases their own" {
  with_server(() => {
    (original, chief) = (submit(sign_up("ann"), ["script"]), admin())
    own = submit(chief, ["script"])
    judge(chief, original, "condemned")
    expect statuses(chief, [own]) == ["held"]
    match each("clear", "undo", "trust") {
      "clear" => judge(chief, original, "cleared")
      "undo" => undo_verdict(chief, original)
      else => trust_file(chief, "script")
    }

    expect_scored(chief, [own], 0, "unreviewed")
  })
}

test "a blamed file holds every copy, however common or cleared it is, unless it's trusted" {
  with_server(() => {
    (ids, chief) = (submit_copies(32), admin())
    judge(chief, ids[0], "condemned")
    expect_scored(chief, ids[1..], 24, "unreviewed")
    blame(chief, ids[0], ["script"])
    expect_scored(chief, ids[1..], 100, "held")
    expect in_evidence(chief, ids[1], "advertisers_when_condemned") == 32
    expect in_evidence(chief, ids[1], "blamed_bundles") == 1

    for id in ids[1..4] { judge(chief, id, "cleared") }
    expect_scored(chief, ids[4..], 100, "held")

    trust_file(chief, "script")
    expect_scored(chief, ids[4..], 0, "unreviewed")
    distrust_file(chief, "script")
    expect_scored(chief, ids[4..], 100, "held")
    kill()
    start([])
    expect_scored(chief, ids[4..], 100, "held")
  })
}

test "blame spares a bundle's other files, until the condemnation is repeated without it" {
  with_server(() => {
    ann = submit(sign_up("ann"), ["logo"])
    bo = submit(sign_up("bo"), ["script", "logo"])
    (cy, chief) = (submit(sign_up("cy"), ["script"]), admin())
    judge(chief, bo, "condemned")
    expect_scored(chief, [ann, cy], 90, "held")

    blame(chief, bo, ["script", "script"])
    expect chief.get("/review/bundles/{bo}").json_at("blame") == json.encode([digest_of("script")])
    expect_scored(chief, [cy], 100, "held")
    expect_scored(chief, [ann], 0, "unreviewed")
    logo = chief.get("/review/files/{digest_of("logo")}")
    expect logo.int_at("condemned_bundles") == 0 and logo.int_at("sources.size") == 0

    dee = submit(sign_up("dee"), ["logo"])
    expect send_verdict(chief, bo, replacing(condemning)).status() == 200
    expect_scored(chief, [ann, cy, dee], 90, "held")
    report = chief.get("/review/bundles/{bo}")
    expect not report.body.contains(`"blame"`)
    expect report.int_at("files.0.advertisers") == 2 and report.int_at("files.1.advertisers") == 3
  })
}

test "another condemnation can give weight to a file that blame left out" {
  with_server(() => {
    (ann, cy) = (submit(sign_up("ann"), ["logo"]), submit(sign_up("cy"), ["logo"]))
    (bo, chief) = (submit(sign_up("bo"), ["script", "logo"]), admin())
    blame(chief, bo, ["script"])
    judge(chief, cy, "condemned")
    expect_scored(chief, [ann], 83, "held")

    logo = chief.get("/review/files/{digest_of("logo")}")
    expect logo.int_at("advertisers_when_condemned") == 3
    expect logo.int_at("condemned_advertisers") == 1 and logo.int_at("blamed_bundles") == 0
    expect logo.json_at("sources") == json.encode([cy])
  })
}

test "blame has to be a condemnation's, and name some of the bundle's own files" {
  with_server(() => {
    (id, chief) = (submit(sign_up("bo"), ["script"]), admin())
    blame(chief, id, ["script"])
    report = chief.get("/review/bundles/{id}").body
    expect send_verdict(chief, id, reversing).status() == 400
    expect chief.get("/review/bundles/{id}").body == report

    bodies: List<Text> = [
      blaming([]),
      `{"ruling":"condemned","blame":["zz"]}`,
      blaming(["script", "logo"]),
      with_field(blaming(["script"]), "ruling", "cleared"),
      `{"ruling":"cleared","blame":[]}`,
      with_field(blaming(["script"]), "ruling", "reversed"),
    ]

    for body in bodies { expect_refused(chief, id, body, 400) }
  })
}

test "agreeing that an ad is a scam doesn't release its copies" {
  with_server(() => {
    (ids, chief, rita) = (submit_copies(32), admin(), clients.new_reviewer("rita"))
    blame(chief, ids[0], ["script"])
    for reviewer in [rita, chief] { expect_refused(reviewer, ids[0], condemning, 409) }
    expect_scored(chief, ids[1..], 100, "held")

    reply = send_verdict(rita, ids[0], with_field(blaming(["script"]), "reason", "agreed"))
    expect reply.status() == 200 and reply.text_at("verdict.reason") == "agreed"
    expect_scored(chief, ids[1..], 100, "held")

    preview = ask_preview(rita, ids[0], replacing(condemning))
    expect preview.int_at("would_release.count") == 31
    expect send_verdict(rita, ids[0], replacing(condemning)).status() == 200
    expect_scored(chief, ids[1..], 24, "unreviewed")
  })
}

test "a condemnation may add to the blame, but needs `replace` to drop any" {
  with_server(() => {
    ann = submit(sign_up("ann"), ["logo"])
    bo = submit(sign_up("bo"), ["script", "logo"])
    (cy, chief) = (submit(sign_up("cy"), ["script"]), admin())
    judge(chief, bo, "condemned")
    blame(chief, bo, ["script"])
    blame(chief, bo, ["script", "logo"])

    expect_refused(chief, bo, blaming(["logo"]), 409)
    expect_refused(chief, bo, replacing(blaming(["logo"]), false), 409)
    expect_scored(chief, [ann, cy], 100, "held")
    expect_refused(chief, bo, blaming([]), 400)
    expect_refused(chief, bo, replacing(blaming([])), 400)

    expect send_verdict(chief, bo, replacing(blaming(["logo"]))).status() == 200
    expect_scored(chief, [cy], 0, "unreviewed")
    judge(chief, bo, "cleared")
    expect_scored(chief, [ann], 0, "unreviewed")
  })
}

test "the other refusals come before the one for dropping blame, and `replace` lifts only that" {
  flag = each(false, true)
  with_server(() => {
    (rita, chief) = (clients.new_reviewer("rita"), admin())
    id = submit(rita, ["script"])
    blame(chief, id, ["script"])
    expect_refused(rita, id, replacing(condemning, flag), 403)
    expect_refused(chief, "nothing", replacing(condemning, flag), 404)
    expect_refused(chief, id, replacing(blaming(["logo"]), flag), 400)

    reversal = ask_preview(chief, id, replacing(reversing, flag))
    expect reversal.text_at("status") == "unreviewed"
    expect send_verdict(chief, id, replacing(blaming(["script"]), flag)).status() == 200
    expect send_verdict(chief, id, replacing(clearing, flag)).status() == 200
  })
}

test "blame outlasts a plain condemnation that's given at the same time" {
  with_server(() => {
    (id, reviewers) = (submit(sign_up("bo"), ["script"]), [admin(), clients.new_reviewer("rita")])
    replies = simulate(only: [], () => tasks.map_index(2, i => {
      send_verdict(reviewers[i], id, if i == 0 { blaming(["script"]) } else { condemning })
    }))

    expect replies[0].status() == 200 and replies[1].status() is 200 | 409
    expect in_evidence(reviewers[0], id, "blamed_bundles") == 1
  })
}

test "dropping blame needs `replace`, even if the file is trusted and another verdict blames it" {
  with_server(() => {
    (ann, bo) = (submit(sign_up("ann"), ["script"]), submit(sign_up("bo"), ["script"]))
    chief = admin()
    trust_file(chief, "script")
    expect_error(clients.condemn_copies_of(chief, "script"), 409, "not_blamed")
    for id in [ann, bo] { blame(chief, id, ["script"]) }
    expect_error(clients.condemn_copies_of(chief, "script"), 409, "trusted")

    null_blame = `{"ruling":"condemned","blame":null}`
    for body in [condemning, null_blame] {
      expect_error(send_verdict(chief, ann, body), 409, "drops_blame")
      expect_error(ask_preview(chief, ann, body), 409, "drops_blame")
    }

    reply = send_verdict(chief, ann, replacing(null_blame))
    expect reply.status() == 200 and not reply.body.contains(`"blame"`)
    expect chief.get("/review/files/{digest_of("script")}").int_at("blamed_bundles") == 1
  })
}

test "a body is read before its bundle is looked for, and its blame is checked afterward" {
  with_server(() => {
    chief = admin()
    ids: List<Text> = [submit(sign_up("ann"), ["script"]), submit(chief, ["script"]), "nothing"]
    unreadable: List<(Text, Text)> = [
      (`{"ruling":"condemned","replace":null}`, "bad_request"),
      (with_field(condemning, "replace", "true"), "bad_request"),
      (with_field(condemning, "reason", "a".repeat(2_001)), "bad_request"),
      (with_field(condemning, "note", "a trick"), "unknown_name"),
    ]

    for (body, code) in unreadable {
      for id in ids {
        expect_error(ask_preview(chief, id, body), 400, code)
        expect_error(send_verdict(chief, id, body), 400, code)
      }
    }

    longest = with_field(condemning, "reason", "a".repeat(2_000))
    for (body, answers) in [(blaming(["logo"]), [400, 403, 404]), (longest, [200, 403, 404])] {
      expect ids.map(id => ask_preview(chief, id, body).status()) == answers
      expect ids.map(id => send_verdict(chief, id, body).status()) == answers
    }
  })
}

test "only a preview offers `reversed` as a ruling" {
  with_server(() => {
    (chief, body) = (admin(), `{"ruling":"held"}`)
    for refused in [body, reversing] {
      expect send_verdict(chief, "nothing", refused).text_at("message")
        == "ruling: must be condemned or cleared"
    }

    expect ask_preview(chief, "nothing", body).text_at("message")
      == "ruling: must be condemned, cleared or reversed"
  })
}

// Returns each trusted file's digest and reason, from pages of one.
fn trusted_files(reviewer: TestClient) -> List<(Text, Text)> {
  var files = List<(Text, Text)>(), cursor: Text = ""
  loop {
    page = reviewer.get("/review/trusted?limit=1&from={cursor}")
    expect page.int_at("files.size") == 1
    files.push((page.text_at("files.0.digest"), page.text_at("files.0.trusted.reason")))
    cursor = json.parse(page.body).at("next").opt_text() else return files
  }
}

test "the trusted files are listed by digest, each with its latest reason" {
  with_server(() => {
    chief = admin()
    (a, b, c) = ("a".repeat(64), "b".repeat(64), "c".repeat(64))
    for digest in [c, a, b] {
      expect send_trust(chief, digest, `{"reason":"first"}`).status() == 200
    }

    expect send_trust(chief, b, `{"reason":"second"}`).status() == 200
    expect trusted_files(chief) == [(a, "first"), (b, "second"), (c, "first")]

    for _ in 0..2 { expect send_distrust(chief, a).status() == 200 }
    expect trusted_files(chief) == [(b, "second"), (c, "first")]
  })
}
