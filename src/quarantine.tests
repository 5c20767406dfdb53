// Compares the server with a plain model that's written from README.md and calls none of its code.
import codec
import json { Json }
import sha256
import server/scenarios { TestClient, anonymous, kill, power_loss, start }
import ./clients {
  admin, blaming, clearing, condemning, distrust_file, judge, listed_ids, reversing, send_verdict,
  sign_up, trust_file, undo_verdict, upload, with_server,
}

type Person = ann | bo | cy
const alias_count = 9  // With two of the people they make 11 advertisers, and with all three 12.
const account_count = Person.all.size + alias_count

type File = a | b | c | d
type Files = [File; 3]  // They may repeat.

// A number picks one of the ads so far.
type Action =
  | upload(Person, Files)
  | spread(File)  // Each alias uploads it, unless they have already.
  | condemn(u8)
  | blame(u8, [u8; 2])  // The last two numbers each pick one of that ad's files.
  | condemn_copies(File)
  | clear(u8)
  | undo(u8)
  | trust(File)
  | distrust(File)
  | crash
  | lose_power

type Actions = List<Action> where it.size <= 16

// A condemnation holds the number of ads that there were when it was given.
type Judgment = undecided | cleared | condemned(Size)

data Ad {
  id: Text,
  account: Int,
  files: Files,
  judgment: Judgment = :undecided,
  blame: List<File> = [],
}

data Model { ads: List<Ad> = [], trusted: List<File> = [] }

fn has_uploaded(ads: [Ad], account: Int, file: File) -> Bool {
  ads.any(ad => ad.account == account and ad.files.has(file))
}

fn Ad.covers(self, file: File) -> Bool {
  if @blame.is_empty() { @files.has(file) } else { @blame.has(file) }
}

// A condemned ad that covers some file, and how many advertisers had that file at the time.
data Source { id: Text, advertisers: Int, blames: Bool }

fn Model.sources(self, file: File) -> List<Source> {
  var sources = List<Source>()
  for source in @ads {
    if source.covers(file) and source.judgment is :condemned(ad_count) {
      accounts = @ads[..ad_count].filter(ad => ad.files.has(file)).map(ad => ad.account)
      blames = source.blame.has(file)
      sources.push(Source { id: source.id, advertisers: Set.of(accounts).size, blames })
    }
  }

  sources
}

fn Model.clearances(self, file: File) -> Int {
  @ads.count(ad => ad.judgment is :cleared and ad.files.has(file))
}

fn Model.cleared_advertisers(self, file: File) -> Int {
  cleared = @ads.filter(ad => ad.judgment is :cleared and ad.files.has(file))
  Set.of(cleared.map(ad => ad.account)).size
}

fn Model.condemned_advertisers(self, file: File) -> Int {
  condemned = @ads.filter(ad => ad.judgment is :condemned(_) and ad.covers(file))
  Set.of(condemned.map(ad => ad.account)).size
}

fn Model.weight(self, file: File) -> Int {
  if @trusted.has(file) { return 0 }
  if @ads.any(ad => ad.blame.has(file)) { return 100 }
  had = @sources(file).map(source => source.advertisers).min() else return 0
  rarity = 1000 / (9 + max(1, had - @condemned_advertisers(file) + 1))
  rarity * 2 / (2 + @cleared_advertisers(file))
}

fn Model.score(self, ad: Ad) -> Int {
  File.all.sum(file => if ad.files.has(file) { @weight(file) } else { 0 })
}

fn Model.status(self, ad: Ad) -> Text {
  match ad.judgment {
    :condemned(_) => "condemned"
    :cleared => "cleared"
    :undecided => if @score(ad) >= 50 { "held" } else { "unreviewed" }
  }
}

fn File.digest(self) -> Text { codec.hex(sha256.sha256(@name)) }

data Evidence is Json {
  digest: Text,
  weight: Int,
  advertisers_when_condemned: Int?,
  cleared_advertisers: Int,
  cleared_bundles: Int,
  condemned_advertisers: Int,
  condemned_bundles: Int,
  blamed_bundles: Int,
  sources: List<Text>,
}

data Listed is Json { digest: Text, advertisers: Int }

data Report is Json {
  status: Text,
  score: Int,
  blame: List<Text>?,
  files: List<Listed>,
  evidence: List<Evidence>,
}

fn Model.listed(self, file: File) -> Listed {
  accounts = @ads.filter(ad => ad.files.has(file)).map(ad => ad.account)
  Listed { digest: file.digest(), advertisers: Set.of(accounts).size }
}

fn Model.evidence(self, file: File) -> Evidence {
  sources = @sources(file).sorted_by(source => (not source.blames, source.advertisers))
  Evidence {
    digest: file.digest(),
    weight: @weight(file),
    advertisers_when_condemned: sources.map(source => source.advertisers).min(),
    cleared_advertisers: @cleared_advertisers(file),
    cleared_bundles: @clearances(file),
    condemned_advertisers: @condemned_advertisers(file),
    condemned_bundles: sources.size,
    blamed_bundles: sources.count(source => source.blames),
    sources: sources.first_items(10).map(source => source.id),
  }
}

fn Model.add_ad(edit self, people: [TestClient], account: Int, files: Files) {
  sent = List.filled_by(files.size, i => ("{i}.js", copy files[i].name))
  id = upload(people[account], "ad {@ads.size}", sent).text_at("id")
  @ads.push(Ad { id, account, files })
}

fn Model.picked(self, number: u8, picks: [u8]) -> List<File> {
  files = @ads[number % @ads.size].files
  picks.map(pick => files[pick % files.size])
}

fn Ad.would_lose_blame(self, blame: [File]) -> Bool { @blame.any(file => not blame.has(file)) }

fn condemnation(blame: [File]) -> Text {
  if blame.is_empty() { return condemning }
  blaming(blame.map(file => copy file.name))
}

// The body of a condemnation that's accepted.
fn Ad.body_for(self, blame: [File]) -> Text {
  body = condemnation(blame)
  if @would_lose_blame(blame) { clients.replacing(body) } else { body }
}

// One that would drop any blame is refused, until it's sent with `replace`.
fn Model.condemn(edit self, number: u8, blame: [File], reviewer: TestClient) {
  ad_count = @ads.size
  edit ad = @ads[number % ad_count]
  if ad.would_lose_blame(blame) {
    clients.expect_refused(reviewer, ad.id, condemnation(blame), 409)
  }

  expect send_verdict(reviewer, ad.id, ad.body_for(blame)).text_at("status") == "condemned"
  if ad.judgment is not :condemned(_) { ad.judgment = :condemned(ad_count) }
  ad.blame = copy blame
}

// The call may change no score, and start or stop no ad.
fn Model.condemn_copies(edit self, file: File, reviewer: TestClient) {
  reply = clients.condemn_copies_of(reviewer, file.name)
  if @trusted.has(file) or not @ads.any(ad => ad.blame.has(file)) {
    expect reply.status() == 409
    return
  }

  earlier = copy self
  held = earlier.ads.filter(ad => ad.files.has(file) and earlier.status(ad) == "held")
  for edit ad in @ads {
    if held.has(ad) {
      ad.judgment = :condemned(earlier.ads.size)
      ad.blame = [file]
    }
  }

  expect reply.int_at("remaining") == 0
  expect json.decode<List<Moved>>(reply.json_at("bundles"))
    == held.map(ad => Moved { id: ad.id, status: "condemned", score: earlier.score(ad) })

  for ad in earlier.ads {
    expect reviewer.get("/review/bundles/{ad.id}").int_at("score") == earlier.score(ad)
    was_served = earlier.status(ad) is "unreviewed" | "cleared"
    expect anonymous().get("/ads/{ad.id}").status() == if was_served { 200 } else { 404 }
  }
}

// Takes the action in both the model and the server.
fn Model.act(edit self, action: Action, people: [TestClient], reviewer: TestClient) {
  match action {
    :upload(owner, files) => @add_ad(people, Int(owner), files)
    :spread(file) => for alias in Person.all.size..account_count {
      if not has_uploaded(@ads, alias, file) { @add_ad(people, alias, [file; 3]) }
    }
    :condemn(number) => @condemn(number, [], reviewer)
    :blame(number, picks) => @condemn(number, @picked(number, picks), reviewer)
    :condemn_copies(file) => @condemn_copies(file, reviewer)
    :clear(number) => {
      edit ad = @ads[number % @ads.size]
      judge(reviewer, ad.id, "cleared")
      ad.judgment = :cleared
      ad.blame = []
    }
    :undo(number) => {
      edit ad = @ads[number % @ads.size]
      undo_verdict(reviewer, ad.id)
      ad.judgment = :undecided
      ad.blame = []
    }
    :trust(file) => {
      trust_file(reviewer, file.name)
      @trusted.push(file)
    }
    :distrust(file) => {
      distrust_file(reviewer, file.name)
      @trusted.retain(other => other != file)
    }
    :crash => {
      kill()
      start([])
    }
    :lose_power => {
      power_loss()
      start([])
    }
  }
}

data Moved is Json { id: Text, status: Text, score: Int }
data Affected is Json { count: Int, advertisers: Int, bundles: List<Moved> }
data Preview is Json { status: Text, would_hold: Affected, would_release: Affected }

// The ads besides `judged` that had the status `was` in the earlier model, and now have another.
fn Model.moved_from(self, was: Str, earlier: Model, judged: Ad) -> Affected {
  ids = ids_where(earlier.ads, ad => ad.id != judged.id and earlier.status(ad) == was)
  moved = @ads.filter(ad => ids.has(ad.id) and @status(ad) != was)
  Affected {
    count: moved.size,
    advertisers: Set.of(moved.map(ad => ad.account)).size,
    bundles: moved.map(ad => Moved { id: ad.id, status: @status(ad), score: @score(ad) }),
  }
}

// If the action is a verdict or a reversal, returns its ad's number and the body of its preview.
fn Model.proposal(self, action: Action) -> (u8, Text)? {
  match action {
    :condemn(number) => (number, @ads[number % @ads.size].body_for([]))
    :blame(number, picks) => (number, @ads[number % @ads.size].body_for(@picked(number, picks)))
    :clear(number) => (number, clearing)
    :undo(number) => (number, reversing)
    else => none
  }
}

// Takes the action, and expects its preview to have foretold it and to have changed nothing.
fn Model.preview_and_act(edit self, action: Action, people: [TestClient], reviewer: TestClient) {
  (number, body) = @proposal(action) else return @act(action, people, reviewer)
  at = number % @ads.size
  listed = reviewer.get("/review/bundles?limit=200").body
  reply = clients.ask_preview(reviewer, @ads[at].id, body)
  expect reviewer.get("/review/bundles?limit=200").body == listed

  earlier = copy self
  @act(action, people, reviewer)
  expect json.decode<Preview>(reply.body) == Preview {
    status: @status(@ads[at]),
    would_hold: @moved_from("unreviewed", earlier, @ads[at]),
    would_release: @moved_from("held", earlier, @ads[at]),
  }
}

fn Model.expect_same_reports(self, reviewer: TestClient) {
  on_files = File.all.map(file => @evidence(file))
  for expected in on_files {
    expect json.decode<Evidence>(reviewer.get("/review/files/{expected.digest}").body) == expected
  }

  for ad in @ads {
    report = json.decode<Report>(reviewer.get("/review/bundles/{ad.id}").body)
    expect report.status == @status(ad) and report.score == @score(ad)
    blamed = File.all.filter(file => ad.blame.has(file)).map(file => file.digest()).sorted()
    expect report.blame == if blamed.is_empty() { none } else { some(blamed) }
    expect report.files == ad.files.map(file => @listed(file))

    counted =
      on_files.filter(it => it.weight > 0 and ad.files.any(file => file.digest() == it.digest))
    expect report.evidence.sorted_by(it => it.digest[..]) == counted.sorted_by(it => it.digest[..])
    shown = report.evidence.map(it => it.weight)
    expect shown.sum() == report.score and shown.reversed().is_sorted()

    is_stopped = report.status is "held" | "condemned"
    expect anonymous().get("/ads/{ad.id}").status() == if is_stopped { 404 } else { 200 }
  }
}

fn ids_where(ads: [Ad], is_wanted: fn(Ad) -> Bool) -> List<Text> {
  ads.filter(is_wanted).map(ad => ad.id)
}

fn Model.expect_same_lists(self, reviewer: TestClient) {
  ranked = @ads.filter(ad => ad.judgment is :undecided).sorted_by(ad => -@score(ad))
  expect listed_ids(reviewer, "/review/queue?limit=3")
    == ids_where(ranked, ad => @status(ad) == "held")

  // A queue changes only where `min_score` passes some ad's score.
  for score in Set.of(ranked.map(ad => @score(ad))) {
    for min_score in max(score, 1)..=score + 1 {
      expect listed_ids(reviewer, "/review/queue?min_score={min_score}")
        == ids_where(ranked, ad => @score(ad) >= min_score)
    }
  }

  for source in @ads.filter(ad => ad.account < Person.all.size) {
    weighted = source.files.filter(file => @weight(file) > 0)
    expect listed_ids(reviewer, "/review/queue?min_score=1&related_to={source.id}")
      == ids_where(ranked, ad => weighted.any(file => ad.files.has(file)))
  }

  for wanted in ["unreviewed", "held", "cleared", "condemned"] {
    expect listed_ids(reviewer, "/review/bundles?status={wanted}&limit=5")
      == ids_where(@ads.reversed(), ad => @status(ad) == wanted)
  }

  // Every bundle with a file can be found by it, whatever its status and whatever is blamed.
  for file in File.all {
    having = @ads.reversed().filter(ad => ad.files.has(file))
    for wanted in ["", "unreviewed", "held", "cleared", "condemned"] {
      expect listed_ids(reviewer, "/review/bundles?file={file.digest()}&status={wanted}&limit=5")
        == ids_where(having, ad => wanted == "" or @status(ad) == wanted)
    }
  }
}

// Takes the opening actions, and then compares the server with the model after each of the others.
fn expect_agreement(opening: [Action], actions: [Action]) {
  with_server(() => {
    (people, reviewer) = (List.filled_by(account_count, i => sign_up("account{i}")), admin())
    var model = Model {}
    for action in opening { model.act(action, people, reviewer) }
    for action in actions {
      model.preview_and_act(action, people, reviewer)
      model.expect_same_reports(reviewer)
      model.expect_same_lists(reviewer)
    }
  })
}

// Ann has one cleared ad here and Cy has two, so clearing Bo's takes a file across the threshold.
const shared_file: List<Action> = [
  :upload(:ann, [:a, :a, :b]),
  :upload(:ann, [:a; 3]),
  :condemn(0),
  :upload(:bo, [:a, :a, :c]),
  :upload(:cy, [:a, :a, :d]),
  :upload(:cy, [:a; 3]),
  :clear(1),
  :clear(3),
  :clear(4),
]

test "the server agrees with a plain model" (actions: Actions) with scenarios {
  set_time_limit(5m)
  expect_agreement(shared_file, actions)
}

// Ad 0 is condemned when 11 advertisers have its file, which is just enough to hold the others, and
// ad 1 when 12 do, which by itself isn't.
const widespread_file: List<Action> = [
  :upload(:ann, [:a, :a, :b]),
  :upload(:bo, [:a, :a, :c]),
  :spread(:a),
  :condemn(0),
  :upload(:cy, [:a; 3]),
  :condemn(1),
]

test "the server agrees with the model where rarity decides" (actions: Actions) with scenarios {
  set_time_limit(5m)
  expect_agreement(widespread_file, actions)
}

test "a repeated condemnation keeps its count, and a renewed one doesn't" with scenarios {
  lift = each(Action.undo(0), Action.clear(0))
  expect_agreement(widespread_file, [:condemn(0), :lose_power, lift, :condemn(0)])
}

test "the evidence names ten sources, starting with the rarest and not the oldest" with scenarios {
  later = List.filled_by(10, i => Action.condemn(u8(i)))
  expect_agreement(
    [:upload(:ann, [:a; 3]), :spread(:a), :condemn(9), :upload(:bo, [:a; 3])],
    later + [:condemn(10)],
  )
}

test "the ten sources start with those that blame the file, and repeat none" with scenarios {
  opening: List<Action> = [:upload(:ann, [:a; 3]), :spread(:a)]
  condemned = List.filled_by(10, i => Action.condemn(u8(i)))
  blamed = List.filled_by(11, i => Action.blame(u8(10 - i), [0, 0]))
  expect_agreement(opening + condemned + [:upload(:bo, [:a; 3])], blamed)
}

test "a trusted file may be blamed, and blame ends with its condemnation" with scenarios {
  lift = each(Action.undo(2), Action.clear(2), Action.condemn(2), Action.blame(2, [2, 2]))
  expect_agreement(shared_file, [:trust(:a), :blame(2, [0, 2]), :distrust(:a), :lose_power, lift])
}

test "a clearance can release other bundles, and ending it can hold them" with scenarios {
  expect_agreement(shared_file, [:clear(2), each(Action.undo(2), Action.blame(2, [2, 2]))])
}

// Two files are blamed, and their copies share an unblamed file that has weight.
const blamed_files: List<Action> = [
  :upload(:ann, [:a, :b, :c]),
  :upload(:bo, [:c, :c, :d]),
  :upload(:cy, [:a, :b, :c]),
  :upload(:cy, [:b, :c, :d]),
  :spread(:c),
  :blame(0, [0, 1]),
  :condemn(1),
]

test "the server agrees with the model on each way to condemn a blamed ad again" with scenarios {
  again = each(Action.condemn(0), Action.blame(0, [each(u8(0), 1, 2), each(u8(0), 1, 2)]))
  expect_agreement(blamed_files, [again])
}

test "condemning copies agrees with the model after any history" (actions: Actions) with scenarios {
  set_time_limit(5m)
  expect_agreement(blamed_files + actions, File.all.map(file => Action.condemn_copies(file)))
}
