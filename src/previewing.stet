// The route by which a reviewer sees what a verdict or a reversal would do. It makes that decision
// in a copy of the standing ones, and compares the two.
import json { Json }
import server/http { Request, Staff }
import server/verbs { Verbs }
import ./evidence { Summary }
import ./proposal { Proposal }
import ./quarantine { Status }
import ./state { State, database }
import ./tracing

const max_bundles_shown = 200

pub fn add_routes(edit router: http.Router<Text>) {
  claim before http.Router.adds(_, route, _) { route.entry is :staff }

  // A large preview takes more than a request's CPU time, and a busy server would cut it short.
  router.with(http.Options { slow: :finish }, group => {
    group.read("POST /review/bundles/:id/preview", preview)
  })
}

// `bundles` has only the oldest, but the counts are of all of them.
data Affected is Json { count: Int, advertisers: Int, bundles: List<Summary> }

data Preview is Json { status: Status, would_hold: Affected, would_release: Affected }

fn preview(caller: Staff<Text>, request: Request, id: Str, given: Proposal) -> Preview {
  now = Clock.now()
  database.read(request, state => {
    decided = state.decisions.supposing(caller.id, now, state.catalog, id, given)
    compare(state, State { catalog: copy state.catalog, decisions: decided }, id)
  })
}

spec fn differ_by_one_verdict(now: State, supposed: State, id: Str) -> Bool {
  identical(supposed.catalog, now.catalog)
    and supposed.decisions.verdicts.differs_only_at(now.decisions.verdicts, id)
}

fn compare(now: State, supposed: State, id: Str) -> Preview {
  proved require differ_by_one_verdict(now, supposed, id)

  (held, released) = find_moves(now, supposed, id)
  Preview {
    status: quarantine.status(supposed.decisions, id, supposed.catalog.stored_bundle(id)),
    would_hold: describe(supposed, held),
    would_release: describe(supposed, released),
  }
}

// Returns the other bundles that would be held, and those that would be released.
fn find_moves(now: State, supposed: State, judged_id: Str) -> (Set<Text>, Set<Text>) {
  proved require differ_by_one_verdict(now, supposed, judged_id)
  claim every id in result.0 { supposed.catalog.bundles.row(id) is not none }
  claim every id in result.1 { now.catalog.bundles.row(id) is not none }
  claim every id: Text {
    if now.catalog.bundles.row(id) is some(row)
        and quarantine.status(now.decisions, id, row) returns before
        and quarantine.status(supposed.decisions, id, row) returns after {
      result.0.has(id) == (id != judged_id and before.is_served and after is :held)
        and result.1.has(id) == (id != judged_id and before is :held and after.is_served)
    }
  }

  var held_now = tracing.held_ids(now), held_then = tracing.held_ids(supposed)
  _ = held_now.swap_remove(judged_id)
  _ = held_then.swap_remove(judged_id)
  (held_then.difference(held_now), held_now.difference(held_then))
}

fn describe(supposed: State, ids: Set<Text>) -> Affected {
  oldest_first = ids.keys().sorted()
  Affected {
    count: ids.size,
    advertisers: Set.of(oldest_first.map(id => supposed.catalog.stored_bundle(id).advertiser)).size,
    bundles: oldest_first.first_items(max_bundles_shown)
      .map(id => evidence.summary(supposed.decisions, id, supposed.catalog.stored_bundle(id))),
  }
}
