import sim
import tasks
import unix { FakeProcess, Process }
import server/scenarios { TestClient }
import ./clients { sign_up, upload, with_server }

with scenarios,
  Process = FakeProcess { limits: Map.of_pairs([(unix.Resource.files, (1_024, 1_024))]) }

type Person = ann | bo | cy
type FileCount = Int where 1 <= it <= 200
data Sending { by: Person, files: FileCount, is_stored: Bool = false }
type Crowd = List<Sending> where it.size <= 6

fn files_of(sending: Sending, number: Int) -> List<(Text, Text)> {
  source = if sending.is_stored { 0 } else { number + 1 }
  List.filled_by(sending.files, i => ("{i}.js", "{source} {i}"))
}

fn open_count() -> Int { scenarios.main_host().edit_disk(disk => disk.open_count()) }

// Sends all of these at once. The simulated disk has no limit, so this counts what's open on it.
fn expect_half_left_free(crowd: [Sending]) {
  sim.set_max_delay(0ms)  // Or each of an upload's thousands of calls would take 2 ms.
  with_server(() => {
    people = Person.all.map(person => sign_up(person.name))
    stored = files_of(Sending { by: :ann, files: 200, is_stored: true }, 0)
    expect upload(people[0], "stored", stored).status() == 201
    scenarios.set_disk_fault(:slow(2ms), optional: true)
    replies = tasks.cancel_when(
      () => tasks.map_index(crowd.size, i => {
        upload(people[Int(crowd[i].by)], "ad {i}", files_of(crowd[i], i))
      }),
      () => while tasks.sleep(1ms) is :woke { expect open_count() <= 512 },
    )

    expect replies.all(reply => reply.status() == 201)
  })
}

test "any few uploads at once all succeed, and leave half of the open files free" (crowd: Crowd) {
  set_time_limit(2m)
  expect_half_left_free(crowd)
}

test "so do uploads of each size, whether or not their files are stored already" {
  set_time_limit(2m)
  (files, is_stored) = (each(FileCount(67), 100, 101, 200), each(false, true))
  expect_half_left_free(Person.all.flat_map(by => List.filled(2, Sending { by, files, is_stored })))
}

// Sends 150 uploads at once from these accounts, and calls `meanwhile` when the line is full.
fn flood(senders: [TestClient], meanwhile: concurrent fn()) {
  sim.set_max_delay(0ms)
  scenarios.set_disk_fault(:slow(2ms))
  sending = Sending { by: :ann, files: 101 }
  (replies, _) = tasks.all(
    () => tasks.map_index(150, i => upload(senders[i % senders.size], "{i}", files_of(sending, i))),
    () => {
      _ = tasks.sleep(1s)
      meanwhile()
    },
  )

  refused = replies.filter(reply => reply.status() != 201)
  expect refused.size >= 100
  expect refused.all(reply => reply.status() == 503 and reply.header("retry-after") == "5")
  expect senders.sum(sender => sender.get("/bundles").int_at("bundles.size")) == 150 - refused.size
}

test "a flood of uploads is turned away, while downloads and verdicts go on" {
  set_time_limit(2m)
  with_server(() => {
    (id, chief) = (clients.submit(sign_up("ann"), ["script"]), clients.admin().with_timeout(2s))
    flood(List.filled_by(10, i => sign_up("shop{i}")), () => {
      expect chief.get("/ads/{id}/files/0.js").body == "script"
      clients.judge(chief, id, "condemned")
    })
  })
}

test "one advertiser's flood leaves room for another's upload" {
  set_time_limit(2m)
  with_server(() => {
    ann = sign_up("ann")
    files = files_of(Sending { by: :ann, files: 200, is_stored: true }, 0)
    flood([sign_up("bo")], () => { expect upload(ann, "sale", files).status() == 201 })
  })
}
