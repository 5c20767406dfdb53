import tasks
import server/scenarios { Reply, anonymous }
import ./clients {
  admin, ask_preview, blame, blaming, clearing, condemning, expect_scored, judge, replacing,
  reversing, send_reversal, send_verdict, sign_up, submit, submit_copies, undo_verdict,
  upload_copies, with_server,
}
import ./fixtures { add_bundle }
import ./bundle

with scenarios

const nobody = `{"count":0,"advertisers":0,"bundles":[]}`

// Expects the preview's `would_hold` or `would_release` to be just these bundles.
fn expect_listed(reply: Reply, list: Str, ids: [Text], advertisers: Int, score: Int) {
  listed = json.decode<Affected>(reply.json_at(list))
  expect listed.count == ids.size and listed.advertisers == advertisers
  expect listed.bundles.map(it => it.id) == ids

  status: Status = if list == "would_hold" { :held } else { :unreviewed }
  expect listed.bundles.all(it => it.score == score and it.status == status)
}

test "a preview shows what a reversal releases" {
  with_server(() => {
    (ids, chief) = (submit_copies(12), admin())
    judge(chief, ids[0], "condemned")
    last = submit(sign_up("ann"), ["script"])
    blame(chief, last, ["script"])
    expect_scored(chief, ids[1..], 100, "held")

    script = chief.get("/review/files/{bundle.digest_of("script")}")
    expect script.int_at("advertisers_when_condemned") == 12
    expect script.int_at("condemned_bundles") == 2 and script.int_at("blamed_bundles") == 1
    expect script.text_at("sources.0") == last

    reply = ask_preview(chief, last, reversing)
    expect reply.text_at("status") == "unreviewed" and reply.json_at("would_hold") == nobody
    expect_listed(reply, "would_release", ids[1..], advertisers: 11, score: 47)
    undo_verdict(chief, last)
    expect_scored(chief, ids[1..] + [last], 47, "unreviewed")
  })
}

test "a preview shows whom each choice of blame would hold, and changes nothing" {
  with_server(() => {
    (ann, chief) = (sign_up("ann"), admin())
    logos = upload_copies(ann, 3, [("a.png", "logo")])
    (bo, cy) = (submit(sign_up("bo"), ["script", "logo"]), submit(sign_up("cy"), ["script"]))

    whole = ask_preview(chief, bo, condemning)
    expect whole.text_at("status") == "condemned" and whole.json_at("would_release") == nobody
    expect_listed(whole, "would_hold", logos + [cy], advertisers: 2, score: 90)
    narrow = ask_preview(chief, bo, blaming(["script"]))
    expect_listed(narrow, "would_hold", [cy], advertisers: 1, score: 100)
    expect_scored(chief, logos + [bo, cy], 0, "unreviewed")

    blame(chief, bo, ["script"])
    moved = ask_preview(chief, bo, replacing(blaming(["logo"])))
    expect_listed(moved, "would_hold", logos, advertisers: 1, score: 100)
    expect_listed(moved, "would_release", [cy], advertisers: 1, score: 0)
  })
}

test "a preview lists the oldest 200 bundles, and counts them all" {
  with_server(() => {
    ids = upload_copies(sign_up("ann"), 204)
    _ = submit(sign_up("cy"), ["script"])
    reply = ask_preview(admin(), submit(sign_up("bo"), ["script"]), blaming(["script"]))
    held = json.decode<Preview>(reply.body).would_hold
    expect held.count == 205 and held.advertisers == 2
    expect held.bundles.map(it => it.id) == ids[..200]
  })
}

test "a preview is refused to whoever couldn't make that decision" {
  body = each(Text(clearing), reversing, blaming([]))
  with_server(() => {
    (bo, chief) = (sign_up("bo"), admin())
    (id, own) = (submit(bo, ["script"]), submit(chief, ["script"]))
    for (client, target, status) in [
      (anonymous(), id, 401),
      (bo, id, 403),
      (chief, own, 403),
      (chief, "nothing", 404),
    ] {
      real = if body == reversing {
        send_reversal(client, target)
      } else {
        send_verdict(client, target, body)
      }

      expect real.status() == status and ask_preview(client, target, body).status() == status
    }
  })
}

test "a preview that races a verdict sees all of it or none" {
  with_server(() => {
    (ann, chief) = (sign_up("ann"), admin())
    (script, logo) = (submit(ann, ["script"]), submit(ann, ["logo"]))
    both = submit(ann, ["script", "logo"])
    replies = simulate(only: [], () => tasks.map_index(2, i => {
      if i == 0 {
        return ask_preview(chief, both, replacing(blaming(["logo"])))
      }

      send_verdict(chief, both, blaming(["script"]))
    }))

    expect_listed(replies[0], "would_hold", [logo], advertisers: 1, score: 100)
    if replies[0].json_at("would_release") != nobody {
      expect_listed(replies[0], "would_release", [script], advertisers: 1, score: 0)
    }

    expect clients.statuses(chief, [script, logo]) == ["held", "unreviewed"]
  })
}

test "a preview answers when 10,000 bundles share a file with this one" {
  set_time_limit(2m)
  var now = State {}
  for i in 0..10_000 {
    _ = add_bundle(edit now.catalog, "account {i % 50}", ["script", "{i}"])
  }

  id = add_bundle(edit now.catalog, "bo", ["script"])
  proposal = Proposal { ruling: :condemned, blame: [bundle.digest_of("script")] }

  held = tasks.isolated(limits: tasks.Limits { cpu: :total(1s) }, () => {
    decided = now.decisions.supposing("rae", Moment.epoch(), now.catalog, id, proposal)
    compare(now, State { catalog: copy now.catalog, decisions: decided }, id).would_hold
  })

  expect held.count == 10_000 and held.advertisers == 50 and held.bundles.size == 200
}
