import runtime
import server/scenarios { anonymous, kill, start }
import ./clients { blame, expect_scored, listed_ids, log_in, role_path, undo_verdict }
import ./main

with scenarios

// The last release without tallies wrote this. Twelve advertisers uploaded one script and were all
// condemned, and then a thirteenth's copy was served with a score of 47.
const before_tallies: [u8] = embed "before-tallies.journal"
const comeback = "066489aae204202ec329c05e576f2ab4"

// The scene has to start the server.
fn with_old_data(journal: [u8], scene: fn()) {
  scenarios.run(
    main.main,
    autostart: false,
    settings: ["ADMIN_NAME=rae", "ADMIN_PASSWORD=rae password"],
    files: [("data/state.1", journal)],
    scene,
  )
}

fn expect_each_verdict_counted_once() {
  expect anonymous().get("/ads/{comeback}").status() == 404
  rae = log_in("rae")
  report = rae.get("/review/bundles/{comeback}")
  expect report.text_at("status") == "held" and report.int_at("score") == 100

  banned = listed_ids(rae, "/review/bundles?status=condemned")
  expect banned.size == 12
  for i, id in banned {
    expect rae.get("/review/bundles/{id}").int_at("evidence.0.condemned_advertisers") == 12 - i
    undo_verdict(rae, id)
  }
}

test "saved verdicts are scored by today's rule, at the first start and at later ones" {
  with_old_data(before_tallies, () => {
    start([])
    if each(false, true) {
      kill()
      start([])
    }

    expect_each_verdict_counted_once()
  })
}

test "with no memory for the upgrade, nothing is served until a start that has some" {
  with_old_data(before_tallies, () => {
    runtime.simulate_memory_shortage(true)
    since = scenarios.checkpoint()
    start([])
    expect since.exit_codes() == [1]
    expect anonymous().get("/ads/{comeback}").end is :refused

    runtime.simulate_memory_shortage(false)
    start([])
    expect_each_verdict_counted_once()
  })
}

test "whatever fails during the upgrade, each verdict is counted once" {
  with_old_data(before_tallies, () => {
    simulate(() => start([]))
    start([])  // `simulate` doesn't retry a scene's very first start.
    expect_each_verdict_counted_once()
  })
}

// The last release without blame wrote this. Ann uploaded a logo, and Bo a script with that logo.
// Bo's was condemned, and then Dee uploaded the logo too.
const before_blame: [u8] = embed "before-blame.journal"

test "a saved condemnation covers all its files, and keeps their counts through blame" {
  with_old_data(before_blame, () => {
    start([])
    rae = log_in("rae")
    [dee, bo, ann] = listed_ids(rae, "/review/bundles?") else panic("there are three bundles")
    expect_scored(rae, [ann, dee], 90, "held")
    blame(rae, bo, ["script"])
    expect_scored(rae, [ann, dee], 0, "unreviewed")
    expect clients.send_verdict(rae, bo, clients.replacing(clients.condemning)).status() == 200
    expect_scored(rae, [ann, dee], 90, "held")
  })
}

// The last release in which all admins were equal wrote this. It has the admins Chief and Deputy.
const before_seniority: [u8] = embed "before-seniority.journal"

test "saved admins stay equals, and a new one outranks them" {
  with_old_data(before_seniority, () => {
    clients.start_with_admin("third")
    (chief, deputy, third) = (log_in("chief"), log_in("deputy"), log_in("third"))
    for name in ["chief", "deputy", "third"] {
      for caller in [chief, deputy] { expect caller.delete(role_path(name)).status() == 403 }
    }

    expect third.delete(role_path("chief")).status() == 204
    expect third.put(role_path("deputy"), "").status() == 204
    expect chief.get("/review/queue").status() == 403
    expect deputy.get("/review/queue").status() == 200
    expect deputy.put(role_path("chief"), "").status() == 403
  })
}
