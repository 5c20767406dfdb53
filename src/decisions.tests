import ./fixtures { add_bundle, reviewer_tx }
import ./state { State }

const script: Digest = bundle.digest_of("script")

test "a file's facts follow the verdicts on its bundles" {
  var uploads = Catalog(), decided = Decisions()
  first = add_bundle(edit uploads, "ann", ["script", "script"])
  second = add_bundle(edit uploads, "ann", ["script"])
  expect decided.facts_about(script).advertisers_when_condemned is none

  decided.judge(reviewer_tx(), uploads, first, Proposal { ruling: :cleared })
  decided.judge(reviewer_tx(), uploads, second, Proposal { ruling: :condemned })
  expect decided.facts_about(script) == FileFacts {
    is_trusted: false,
    is_blamed: false,
    cleared_advertisers: 1,
    condemned_advertisers: 1,
    advertisers_when_condemned: 1,
  }

  decided.judge(reviewer_tx(), uploads, second, Proposal { ruling: :cleared })
  expect decided.cleared_bundles(script) == 2
  expect decided.facts_about(script) == FileFacts {
    is_trusted: false,
    is_blamed: false,
    cleared_advertisers: 1,
    condemned_advertisers: 0,
    advertisers_when_condemned: none,
  }
}

test "the rarest count among the standing condemnations applies" {
  var uploads = Catalog(), decided = Decisions()
  original = add_bundle(edit uploads, "ann", ["script"])
  comeback = add_bundle(edit uploads, "bo", ["script"])
  decided.judge(reviewer_tx(), uploads, comeback, Proposal { ruling: :condemned })
  for i in 0..10 { _ = add_bundle(edit uploads, "account {i}", ["script"]) }
  decided.judge(reviewer_tx(), uploads, original, Proposal { ruling: :condemned })
  repeat = Proposal { ruling: :condemned, reason: "a better reason" }
  decided.judge(reviewer_tx(), uploads, comeback, repeat)
  expect decided.facts_about(script).advertisers_when_condemned == 2

  decided.reverse_verdict(reviewer_tx(), uploads, comeback)
  expect decided.facts_about(script).advertisers_when_condemned == 12
}

test "the fewest advertisers apply, however many digits or bytes the counts have" {
  var uploads = Catalog(), decided = Decisions(), condemned = List<Text>()
  counts = [2, 9, 10, 100, 255, 256, 1000]
  for count in 1..=1000 {
    id = add_bundle(edit uploads, "account {count}", ["script"])
    if counts.has(count) {
      decided.judge(reviewer_tx(), uploads, id, Proposal { ruling: :condemned })
      condemned.push(id)
    }
  }

  for i, id in condemned {
    expect decided.facts_about(script).advertisers_when_condemned == counts[i]
    decided.reverse_verdict(reviewer_tx(), uploads, id)
  }

  expect decided.facts_about(script).advertisers_when_condemned is none
}

type Account = Int where 0 <= it <= 3
type Crowd = Int where 1 <= it <= 40

type File = script | logo

// A number picks one of the bundles so far, counting back from the newest.
type Step = upload(Account) | judge(u8, Ruling) | blame(u8, File) | undo(u8)

// Bundles that all have the script and a logo, and the decisions on them.
data History {
  uploads: Catalog = Catalog(),
  decided: Decisions = Decisions(),
  ids: List<Text> = [],
}

// It starts with a bundle from each of a crowd of advertisers.
fn History.new(crowd: Crowd, steps: [Step]) -> History {
  var history = History {}
  for account in 0..crowd { _ = history.upload(account) }
  for step in steps { history.apply(step) }
  history
}

fn History.upload(edit self, account: Int) -> Text {
  id = add_bundle(edit @uploads, "account {account}", ["script", "logo"])
  @ids.insert(0, id)
  id
}

fn History.judge(edit self, id: Str, ruling: Ruling) {
  given = proposal.from_verdict(Proposal { ruling, replace: true })
  @decided.judge(reviewer_tx(), @uploads, id, given)
}

fn History.blame(edit self, id: Str, file: File) {
  blame: List<Digest> = [bundle.digest_of(file.name)]
  @decided.judge(reviewer_tx(), @uploads, id, Proposal { ruling: :condemned, blame, replace: true })
}

fn History.pick(self, number: u8) -> Text { @ids[number % @ids.size] }

fn History.blames(self, id: Str, file: File) -> Bool {
  @decided.verdicts.get(id) is some(verdict) and verdict.blame.has(bundle.digest_of(file.name))
}

fn History.add_cleared(edit self, account: Int) {
  id = @upload(account)
  @judge(id, :cleared)
}

fn History.apply(edit self, step: Step) {
  match step {
    :upload(account) => _ = @upload(account)
    :judge(number, ruling) => @judge(@pick(number), ruling)
    :blame(number, file) => @blame(@pick(number), file)
    :undo(number) => @decided.reverse_verdict(reviewer_tx(), @uploads, @pick(number))
  }
}

fn History.weight(self) -> Int { weights.weight(@decided.facts_about(script)) }

fn History.advertisers_ruled(self, ruling: Ruling) -> Int {
  ids = @ids.filter(id => @decided.ruling_on(id) == ruling and not @blames(id, :logo))
  Set.of(ids.filter_map(id => @uploads.bundles.get(id)?.advertiser)).size
}

test "the tallies count the advertisers who have a standing verdict" (steps: List<Step>) {
  var history = History(1, [])
  for step in steps {
    history.apply(step)
    expect history.decided.condemned.advertisers_with(script)
      == history.advertisers_ruled(:condemned)
    expect history.decided.cleared.advertisers_with(script) == history.advertisers_ruled(:cleared)
  }
}

test "a file that only banned ads have weighs 100" (crowd: Crowd, steps: List<Step>) {
  var history = History(crowd, steps)
  for id in copy history.ids { history.judge(id, :condemned) }
  expect history.weight() == 100
}

test "only an advertiser's first clearance discounts a file" (
  crowd: Crowd,
  steps: List<Step>,
  account: Account,
  decoys: Crowd,
) {
  var history = History(crowd, steps)
  history.judge(history.ids[0], :condemned)
  history.add_cleared(account)
  after_one = history.weight()
  for _ in 0..decoys {
    history.add_cleared(account)
    expect history.weight() == after_one
  }
}

test "condemning never lowers a weight, and clearing never raises one" (
  crowd: Crowd,
  steps: List<Step>,
) {
  var history = History(crowd, [])
  for step in steps {
    // The exception is a standing condemnation that stops blaming the script, or covering it.
    changes_blame = match step {
      :judge(number, _) => history.blames(history.pick(number), :script)
      :blame(number, :logo) => history.decided.ruling_on(history.pick(number)) is some(:condemned)
      else => false
    }

    earlier = history.weight()
    history.apply(step)
    if step is :judge(_, :condemned) | :blame(_, _) and not changes_blame {
      expect history.weight() >= earlier
    }

    if step is :judge(_, :cleared) { expect history.weight() <= earlier }
  }
}

test "blaming the logo leaves the script as if that bundle had no verdict" (
  crowd: Crowd,
  steps: List<Step>,
  number: u8,
) {
  var history = History(crowd, steps)
  history.apply(:blame(number, :logo))
  facts = history.decided.facts_about(script)
  history.apply(:undo(number))
  expect history.decided.facts_about(script) == facts
}

// Whether the rules let someone with `role` make this edit, which is given the id of Ann's
// condemned bundle.
fn is_allowed(role: Int, user_id: Str = "someone", make_edit: fn(edit Decisions, Str)) -> Bool {
  var before = State {}
  id = add_bundle(edit before.catalog, "ann", ["script"])
  before.decisions.judge(reviewer_tx(), before.catalog, id, Proposal { ruling: :condemned })
  var after = copy before, tx = saved_state.fake_tx(user_id, Moment.epoch(), role)
  make_edit(edit after.decisions, id)
  saved_state.run_rules(before, after, edit tx)
  tx.broken_rule is none
}

test "only reviewers make decisions" {
  (role, tx) = (each(roles.advertiser, roles.reviewer), reviewer_tx())
  expect is_allowed(role, (decided, id) => decided.set_verdict(id, none))
    == (role == roles.reviewer)
  expect is_allowed(role, (decided, _) => decided.trust(tx, script, "")) == (role == roles.reviewer)
}

test "nobody judges their own bundle" {
  (role, user_id) = (each(roles.reviewer, roles.admin), each("ann", "bo"))
  expect is_allowed(role, user_id, (decided, id) => decided.set_verdict(id, none))
    == (user_id != "ann")
  expect is_allowed(role, user_id, (decided, id) => {
    _ = decided.verdicts.update(id, verdict => verdict.signoff.reason = "a slip")
  }) == (user_id != "ann")
}

test "an upgrade may name an old verdict's advertiser, but change nothing else" {
  var before = State {}
  id = add_bundle(edit before.catalog, "ann", ["script"])
  before.decisions.judge(reviewer_tx(), before.catalog, id, Proposal { ruling: :condemned })
  given = before.decisions.verdicts.get(id) else panic("no verdict")
  before.decisions.set_verdict(id, Verdict { ..given, advertiser: none })

  var after = copy before, tx = saved_state.fake_tx("", Moment.epoch())
  after.decisions.tally_old_verdict(after.catalog, id)
  saved_state.run_rules(before, after, edit tx)
  expect tx.broken_rule is none and after.decisions.verdicts.get(id) == given

  after.decisions.set_verdict(id, Verdict { ..given, ruling: :cleared })
  saved_state.run_rules(before, after, edit tx)
  expect tx.broken_rule is not none
}

test "a verdict has exactly its bundle's files and advertiser" {
  advertiser: Text? = each(none, some("bo"))
  expect not is_allowed(roles.reviewer, (decided, id) => {
    _ = decided.verdicts.update(id, verdict => verdict.advertiser = advertiser)
  })

  expect not is_allowed(roles.reviewer, (decided, id) => {
    _ = decided.verdicts.update(id, verdict => verdict.files.clear())
  })

  expect not is_allowed(roles.reviewer, (decided, id) => {
    decided.verdicts.put("no such bundle", decided.verdicts.get(id) else panic("no verdict"))
  })
}
