import ./fixtures { add_bundle, reviewer_tx }
import ./state { State }

const script: Digest = bundle.digest_of("script")

test "a file's facts follow the verdicts on its bundles" {
  var uploads = Catalog(), decided = Decisions()
  first = add_bundle(edit uploads, "ann", ["script", "script"])
  second = add_bundle(edit uploads, "ann", ["script"])
  expect decided.facts_about(script).advertisers_when_condemned is none

  decided.judge(reviewer_tx(), uploads, first, :cleared, "")
  decided.judge(reviewer_tx(), uploads, second, :condemned, "")
  expect decided.facts_about(script)
    == FileFacts { is_trusted: false, cleared_bundles: 1, advertisers_when_condemned: 1 }

  decided.judge(reviewer_tx(), uploads, second, :cleared, "")
  expect decided.facts_about(script)
    == FileFacts { is_trusted: false, cleared_bundles: 2, advertisers_when_condemned: none }
}

test "the rarest count among the standing condemnations applies" {
  var uploads = Catalog(), decided = Decisions()
  original = add_bundle(edit uploads, "ann", ["script"])
  comeback = add_bundle(edit uploads, "bo", ["script"])
  decided.judge(reviewer_tx(), uploads, comeback, :condemned, "")
  for i in 0..10 { _ = add_bundle(edit uploads, "account {i}", ["script"]) }
  decided.judge(reviewer_tx(), uploads, original, :condemned, "")
  decided.judge(reviewer_tx(), uploads, comeback, :condemned, "a better reason")
  expect decided.facts_about(script).advertisers_when_condemned == 2

  decided.reverse_verdict(comeback)
  expect decided.facts_about(script).advertisers_when_condemned == 12
}

test "the fewest advertisers apply, however many digits or bytes the counts have" {
  var uploads = Catalog(), decided = Decisions(), condemned = List<Text>()
  counts = [2, 9, 10, 100, 255, 256, 1000]
  for count in 1..=1000 {
    id = add_bundle(edit uploads, "account {count}", ["script"])
    if counts.has(count) {
      decided.judge(reviewer_tx(), uploads, id, :condemned, "")
      condemned.push(id)
    }
  }

  for i, id in condemned {
    expect decided.facts_about(script).advertisers_when_condemned == counts[i]
    decided.reverse_verdict(id)
  }

  expect decided.facts_about(script).advertisers_when_condemned is none
}

// Whether the rules let someone with `role` make this edit, which is given a condemned bundle's id.
fn is_allowed(role: Int, make_edit: fn(edit Decisions, Str)) -> Bool {
  var before = State {}
  id = add_bundle(edit before.catalog, "ann", ["script"])
  before.decisions.judge(reviewer_tx(), before.catalog, id, :condemned, "")
  var after = copy before, tx = saved_state.fake_tx("someone", Moment.epoch(), role)
  make_edit(edit after.decisions, id)
  saved_state.run_rules(before, after, edit tx)
  tx.broken_rule is none
}

test "only reviewers make decisions" {
  (role, tx) = (each(roles.advertiser, roles.reviewer), reviewer_tx())
  expect is_allowed(role, Decisions.reverse_verdict) == (role == roles.reviewer)
  expect is_allowed(role, (decided, _) => decided.trust(tx, script, "")) == (role == roles.reviewer)
}

test "a verdict lists exactly its bundle's files" {
  expect not is_allowed(roles.reviewer, (decided, id) => {
    _ = decided.verdicts.update(id, verdict => verdict.files.clear())
  })

  expect not is_allowed(roles.reviewer, (decided, id) => {
    decided.verdicts.put("no such bundle", decided.verdicts.get(id) else panic("no verdict"))
  })
}
