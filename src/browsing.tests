import json
import tasks
import server/scenarios { TestClient }
import ./clients { admin, judge, listed_ids, sign_up, submit, upload_copies, with_server }
import ./fixtures { add_bundle, reviewer_tx }
import ./proposal { Proposal, ProposedRuling }

with scenarios

fn first_page(reviewer: TestClient, query: Str) -> Summaries {
  json.decode<Summaries>(reviewer.get("/review/bundles?{query}").body)
}

test "a cleared ad that runs with a blamed script is found by that file" {
  with_server(() => {
    (bo, chief) = (sign_up("bo"), admin())
    ann = submit(sign_up("ann"), ["script"])
    logos = upload_copies(bo, 205, [("a.png", "logo")])
    (cy, dee) = (submit(sign_up("cy"), ["script", "script"]), submit(sign_up("dee"), ["script"]))
    for id in [ann] + logos { judge(chief, id, "cleared") }
    clients.blame(chief, dee, ["script"])

    script = "file={bundle.digest_of("script")}"
    cleared = first_page(chief, "{script}&status=cleared")
    expect cleared.bundles.map(it => (it.id, it.score)) == [(ann, 100)] and cleared.next is none
    clients.expect_scored(chief, [ann], 100, "cleared")

    expect first_page(chief, script).bundles.map(it => it.id) == [dee, cy, ann]
    expect listed_ids(chief, "/review/bundles?{script}&limit=1") == [dee, cy, ann]
    expect listed_ids(chief, "/review/bundles?{script}&status=held") == [cy]
    expect chief.get("/review/bundles?file={bundle.digest_of("unknown")}").body == `{"bundles":[]}`
    for malformed in ["zz", "", bundle.digest_of("script").upper_ascii()] {
      expect chief.get("/review/bundles?file={malformed}").status() == 400
    }
  })
}

// Returns the ids on each page of the list.
fn pages(reviewer: TestClient, query: Str) -> List<List<Text>> {
  var found = List<List<Text>>(), cursor: Text = ""
  loop {
    page = first_page(reviewer, "{query}&from={cursor}")
    found.push(page.bundles.map(it => it.id))
    cursor = page.next else return found
  }
}

test "a file's pages include the condemned bundles whose blame spares it" {
  with_server(() => {
    (ann, bo) = (submit(sign_up("ann"), ["script", "logo"]), submit(sign_up("bo"), ["script"]))
    (cy, dee) = (submit(sign_up("cy"), ["logo"]), submit(sign_up("dee"), ["script", "logo"]))
    (chief, logo) = (admin(), bundle.digest_of("logo"))
    for id in [ann, bo] { clients.blame(chief, id, ["script"]) }
    expect clients.condemn_copies_of(chief, "script").status() == 200
    expect chief.get("/review/files/{logo}").int_at("condemned_bundles") == 0

    query = "file={logo}&limit=1"
    expect pages(chief, query) == [[dee], [cy], [ann]]
    expect pages(chief, "{query}&status=condemned") == [[dee], [ann]]
    expect pages(chief, "{query}&status=unreviewed") == [[cy], []]
    expect pages(chief, "{query}&status=held") == [[]]
  })
}

test "a cleared bundle is found among 2,000 large ones, in the time that a request gets" {
  set_time_limit(2m)
  var state = State {}
  id = add_bundle(edit state.catalog, "ann", ["shoes"])
  state.decisions.judge(reviewer_tx(), state.catalog, id, Proposal { ruling: :cleared })
  files = List.filled_by(200, i => "file {i}")
  for i in 0..2_000 { _ = add_bundle(edit state.catalog, "account {i % 4}", files) }

  page = tasks.isolated(limits: tasks.Limits { cpu: :total(250ms) }, () => {
    bundles_page(state, BundleQuery { status: :cleared })
  })

  expect page.bundles.map(listed => listed.id) == [id]

  // Nor do the others cost a page when it's found by its file.
  for status in [none, some(Status.cleared)] {
    by_file = bundles_page(state, BundleQuery { status, file: bundle.digest_of("shoes") })
    expect by_file.bundles == page.bundles and by_file.next is none
  }
}

// Returns the ids on all the pages of a list. Each page gets the time that a request does.
fn ids_listed_in_time(state: State, status: Status?, file: Digest?? = none) -> List<Text> {
  var ids = List<Text>(), query = BundleQuery { status, file }
  loop {
    limits = tasks.Limits { cpu: :total(250ms) }
    page = tasks.isolated(limits: limits, () => bundles_page(state, query))
    ids.extend(page.bundles.map(listed => listed.id))
    query.from = page.next else return ids
  }
}

test "every list of bundles is whole and on time, whatever crowd it has to pass" {
  set_time_limit(5m)
  crowd = List.filled(1_000, each(Status.all))
  var state = State {}, added = List<(Text, Status)>()
  for i, status in Status.all.map(status => status) + crowd {
    theme = if status is :held | :condemned { "trick" } else { "shoes" }

    // This state is never saved. Past some 20,000 condemned files, that makes each lookup count as
    // many times slower than it is on a server.
    file_count = if status is :condemned { 20 } else { 200 }
    files = List.filled_by(file_count, number => "{theme} {number}")
    id = add_bundle(edit state.catalog, "account {i % 3}", files)
    added.push((id, status))
    if ProposedRuling.from_name(status.name) is some(ruling) {
      state.decisions.judge(reviewer_tx(), state.catalog, id, Proposal { ruling })
    }
  }

  added.reverse()
  expect ids_listed_in_time(state, none) == added.map(it => it.0)
  for wanted in Status.all {
    expect ids_listed_in_time(state, wanted) == added.filter(it => it.1 == wanted).map(it => it.0)
  }

  // The held and condemned bundles have this file, and the others don't.
  trick = bundle.digest_of("trick 0")
  stopped = added.filter(it => not it.1.is_served)
  expect ids_listed_in_time(state, none, trick) == stopped.map(it => it.0)
  for wanted in Status.all {
    expect ids_listed_in_time(state, wanted, trick)
      == stopped.filter(it => it.1 == wanted).map(it => it.0)
  }
}
