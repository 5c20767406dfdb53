// Compares the server with a plain model that's written from README.md and calls none of its code.
import codec
import sha256
import server/scenarios { TestClient, anonymous, kill, start }
import ./clients { admin, judge, listed_ids, sign_up, undo_verdict, upload, with_server }

type Person = ann | bo | cy
type File = a | b | c | d
type Files = [File; 3]  // They may repeat.

// A number picks one of the ads so far.
type Action =
  | upload(Person, Files)
  | condemn(u8)
  | clear(u8)
  | undo(u8)
  | trust(File)
  | distrust(File)
  | crash

type Actions = List<Action> where it.size <= 16

// A condemnation holds the number of ads that there were when it was given.
type Judgment = undecided | cleared | condemned(Size)
data Ad { id: Text, owner: Person, files: Files, judgment: Judgment = :undecided }
data Model { ads: List<Ad> = [], trusted: List<File> = [] }

fn Model.weight(self, file: File) -> Int {
  if @trusted.has(file) { return 0 }

  var rarity = 0
  for source in @ads {
    if source.files.has(file) and source.judgment is :condemned(ad_count) {
      owners = Person.all.count(person => {
        @ads[..ad_count].any(ad => ad.owner == person and ad.files.has(file))
      })

      rarity = max(rarity, 1000 / (9 + owners))
    }
  }

  rarity * 2 / (2 + @ads.count(ad => ad.judgment is :cleared and ad.files.has(file)))
}

fn Model.score(self, ad: Ad) -> Int {
  File.all.sum(file => if ad.files.has(file) { @weight(file) } else { 0 })
}

fn Model.status(self, ad: Ad) -> Text {
  match ad.judgment {
    :condemned(_) => "condemned"
    :cleared => "cleared"
    :undecided => if @score(ad) >= 50 { "held" } else { "unreviewed" }
  }
}

fn trust_path(file: File) -> Text { "/review/trusted/{codec.hex(sha256.sha256(file.name))}" }

// Takes the action in both the model and the server.
fn Model.act(edit self, action: Action, people: [TestClient], reviewer: TestClient) {
  match action {
    :upload(owner, files) => {
      sent = List.filled_by(files.size, i => ("{i}.js", copy files[i].name))
      id = upload(people[Int(owner)], "ad {@ads.size}", sent).text_at("id")
      @ads.push(Ad { id, owner, files })
    }
    :condemn(number) => {
      ad_count = @ads.size
      edit ad = @ads[number % ad_count]
      judge(reviewer, ad.id, "condemned")
      if ad.judgment is not :condemned(_) { ad.judgment = :condemned(ad_count) }
    }
    :clear(number) => {
      edit ad = @ads[number % @ads.size]
      judge(reviewer, ad.id, "cleared")
      ad.judgment = :cleared
    }
    :undo(number) => {
      edit ad = @ads[number % @ads.size]
      undo_verdict(reviewer, ad.id)
      ad.judgment = :undecided
    }
    :trust(file) => {
      expect reviewer.put(trust_path(file), `{}`).status() == 200
      @trusted.push(file)
    }
    :distrust(file) => {
      expect reviewer.delete(trust_path(file)).status() == 200
      @trusted.retain(other => other != file)
    }
    :crash => {
      kill()
      start([])
    }
  }
}

fn Model.expect_server_agrees(self, reviewer: TestClient) {
  for ad in @ads {
    report = reviewer.get("/review/bundles/{ad.id}")
    expect report.text_at("status") == @status(ad) and report.int_at("score") == @score(ad)

    shown =
      List.filled_by(report.int_at("evidence.size"), i => report.int_at("evidence.{i}.weight"))
    expect shown.sum() == @score(ad) and shown.reversed().is_sorted()

    is_stopped = @status(ad) is "held" | "condemned"
    expect anonymous().get("/ads/{ad.id}").status() == if is_stopped { 404 } else { 200 }
  }

  held = @ads.filter(ad => @status(ad) == "held").sorted_by(ad => -@score(ad))
  expect listed_ids(reviewer, "/review/queue?") == held.map(ad => ad.id)
}

// Enough ads share a file here that a few clearances take it across the threshold.
const opening: List<Action> = [
  :upload(:ann, [:a, :a, :b]),
  :upload(:ann, [:a; 3]),
  :condemn(0),
  :upload(:bo, [:a, :a, :c]),
  :upload(:cy, [:a, :a, :d]),
  :upload(:cy, [:a; 3]),
  :clear(4),
]

test "the server agrees with a plain model" (actions: Actions) with scenarios {
  set_time_limit(5m)
  with_server(() => {
    (people, reviewer) = (Person.all.map(person => sign_up(person.name)), admin())
    var model = Model {}
    for action in opening { model.act(action, people, reviewer) }
    for action in actions {
      model.act(action, people, reviewer)
      model.expect_server_agrees(reviewer)
    }
  })
}
