// The route by which a reviewer condemns the held copies of a blamed file in one call.
import error
import json { Json }
import server/http { Request, Response, Staff }
import server/saved_state { Tx }
import server/verbs { Verbs }
import ./bundle { Digest }
import ./evidence { Summary }
import ./proposal { Grounds, Proposal }
import ./quarantine { status }
import ./state { State, database }
import ./verdict { Reason, Signoff }

const max_per_call = 200

pub fn add_routes(edit router: http.Router<Text>) {
  claim before http.Router.adds(_, route, _) { route.entry is :staff }

  // A call may weigh 40,000 files, and it counts every copy. That can take more than the second
  // that a change gets by default, and the caller has no way to ask for less.
  router.with(http.Options { cpu: 30s }, group => {
    group.write("POST /review/files/:digest/condemn", condemn)
  })
}

data Condemned is Json { bundles: List<Summary>, remaining: Int }

// All the verdicts are in one change, so they're saved together or not at all.
fn condemn(caller: Staff<Text>, request: Request, digest: Digest, given: Grounds) -> Response {
  database.write(request, caller, (state, tx) => {
    batch = condemn_copies(edit state, tx, digest, given.reason)
    http.json_of(200, describe(state, batch))
  })
}

data Batch { ids: List<Text>, remaining: Int }

fn condemn_copies(edit state: State, tx: Tx, digest: Digest, reason: Reason) -> Batch {
  claim succeeds
    == ((old state).decisions.blames(digest) and (old state).decisions.trusted.row(digest) is none)
  claim if fails { identical(state, old state) }
  claim identical(state.decisions.trusted, (old state).decisions.trusted)

  claim if succeeds and find_copies(old state, tx.user_id, digest) returns copies {
    result.ids == copies[..min(copies.size, 200)]
      and result.remaining == copies.size - result.ids.size
  }

  // Each gets the caller's condemnation, which blames just this file.
  claim if succeeds {
    every id in result.ids {
      state.decisions.verdicts.row(id) is some(verdict)
        and verdict.ruling is :condemned
        and verdict.signoff == Signoff { reviewer: tx.user_id, at: tx.now, reason }
        and every file: Digest { verdict.blame.has(file) == (file == digest) }
    }
  }

  // No running ad is condemned, nor any bundle without the file, and no other verdict is touched.
  claim if succeeds {
    every id in result.ids {
      (old state).catalog.bundles.row(id) is some(row)
        and row.has(digest)
        and if status((old state).decisions, id, row) returns before { before is :held }
    }
  }

  claim if succeeds {
    every id: Text {
      result.ids.has(id)
        or state.decisions.verdicts.row(id) == (old state).decisions.verdicts.row(id)
    }
  }

  // The copies' other files don't come under suspicion.
  claim every file: Digest {
    state.decisions.condemns(file) == (old state).decisions.condemns(file)
      and state.decisions.blames(file) == (old state).decisions.blames(file)
  }

  facts = state.decisions.facts_about(digest)
  if not facts.is_blamed {
    fail error.conflict("no standing condemnation blames that file", code: "not_blamed")
  }

  if facts.is_trusted { fail error.conflict("that file is trusted", code: "trusted") }

  // Such a file holds every bundle that has it and no verdict, so none of them needs scoring.
  copies = find_copies(state, tx.user_id, digest)
  ids = copies.first_items(max_per_call)
  condemnation = Proposal { ruling: :condemned, reason, blame: [digest] }
  for at, id in ids {
    // None has a verdict yet, so there's no blame to drop.
    invariant every i in at..ids.size { state.decisions.verdicts.row(ids[i]) is none }

    state.decisions.judge(tx, state.catalog, id, condemnation)
  }

  Batch { ids, remaining: copies.size - ids.size }
}

spec fn is_copy_to_judge(state: State, reviewer: Str, digest: Digest, id: Str) -> Bool {
  state.decisions.verdicts.row(id) is none
    and state.catalog.bundles.row(id) is some(row)
    and row.has(digest)
    and row.advertiser != reviewer
}

// Returns the bundles that have the file and no verdict, oldest first. It leaves out the reviewer's
// own, which only another reviewer may judge.
fn find_copies(state: State, reviewer: Str, digest: Digest) -> List<Text> {
  claim result.all_distinct(id => id)
  claim every id: Text {
    result.has(id) == is_copy_to_judge(state, reviewer, digest, id)
  }

  var ids = List<Text>()
  for row in state.catalog.bundles.all_with_key(it => it.file, digest) {
    id = row.key()
    if not state.decisions.verdicts.has(id) and row.read(it => it.advertiser != reviewer) {
      ids.push(id)
    }
  }

  ids
}

fn describe(state: State, batch: Batch) -> Condemned {
  bundles =
    batch.ids.map(id => evidence.summary(state.decisions, id, state.catalog.stored_bundle(id)))
  Condemned { bundles, remaining: batch.remaining }
}
