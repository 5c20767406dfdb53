// The route by which a reviewer condemns the held copies of a blamed file in one call.
import error
import json { Json }
import server/http { Request, Response, Staff }
import server/saved_state { Tx }
import server/verbs { Verbs }
import ./bundle { Digest }
import ./decisions { Reason }
import ./evidence { Summary }
import ./state { State, database }

const max_per_call = 200

pub fn add_routes(edit router: http.Router<Text>) {
  claim before http.Router.adds(_, route, _) { route.entry is :staff }

  // A call may weigh 40,000 files, and it counts every copy. That can take more than the second
  // that a change gets by default, and the caller has no way to ask for less.
  router.with(http.Options { cpu: 30s }, group => {
    group.write("POST /review/files/:digest/condemn", condemn)
  })
}

data Grounds is Json { reason: Reason = "" }
data Condemned is Json { bundles: List<Summary>, remaining: Int }

// All the verdicts are in one change, so they're saved together or not at all.
fn condemn(caller: Staff<Text>, request: Request, digest: Digest, given: Grounds) -> Response {
  database.write(request, caller, (state, tx) => {
    batch = condemn_copies(edit state, tx, digest, given.reason)
    http.json_of(200, describe(state, batch))
  })
}

data Batch { ids: List<Text>, remaining: Int }

fn condemn_copies(edit state: State, tx: Tx, digest: Digest, reason: Reason) -> Batch {
  facts = state.decisions.facts_about(digest)
  if not facts.is_blamed {
    fail error.conflict("no standing condemnation blames that file", code: "not_blamed")
  }

  if facts.is_trusted { fail error.conflict("that file is trusted", code: "trusted") }

  copies = find_copies(state, tx.user_id, digest)
  ids = copies.first_items(max_per_call)
  for id in ids {
    state.decisions.judge(tx, state.catalog, id, :condemned, reason, [digest])
  }

  Batch { ids, remaining: copies.size - ids.size }
}

// Returns the bundles that have the file and no verdict, oldest first. It leaves out the reviewer's
// own, which only another reviewer may judge.
fn find_copies(state: State, reviewer: Str, digest: Digest) -> List<Text> {
  var ids = List<Text>()
  for row in state.catalog.bundles.all_with_key(it => it.file, digest) {
    id = row.key()
    if not state.decisions.verdicts.has(id) and row.read(it => it.advertiser != reviewer) {
      ids.push(id)
    }
  }

  ids
}

fn describe(state: State, batch: Batch) -> Condemned {
  bundles = batch.ids.map(id => {
    row = state.catalog.bundles.get(id) else panic("a verdict is on a stored bundle")
    evidence.summary(state.decisions, id, row)
  })

  Condemned { bundles, remaining: batch.remaining }
}
