// The route by which a reviewer sees what a verdict or a reversal would do. It makes that decision
// in a copy of the standing ones, and compares the two.
import error
import json { Json }
import server/http { Request, Staff }
import server/verbs { Verbs }
import ./bundle { Bundle, Digest }
import ./decisions { Decisions, Reason, Ruling, Signoff }
import ./evidence { Summary }
import ./quarantine { Status }
import ./state { State, database }
import ./tracing

const max_bundles_shown = 200

pub fn add_routes(edit router: http.Router<Text>) {
  claim before http.Router.adds(_, route, _) { route.entry is :staff }

  router.read("POST /review/bundles/:id/preview", preview)
}

type ProposedRuling = condemned | cleared | reversed

table ruling_after(proposed: ProposedRuling) -> Ruling? {
  :condemned => some(:condemned)
  :cleared   => some(:cleared)
  :reversed  => none
}

data Proposal is Json { ruling: ProposedRuling, reason: Reason = "", blame: List<Digest>? }

// `bundles` has only the oldest, but the counts are of all of them.
data Affected is Json { count: Int, advertisers: Int, bundles: List<Summary> }

data Preview is Json { status: Status, would_hold: Affected, would_release: Affected }

fn preview(caller: Staff<Text>, request: Request, id: Str, given: Proposal) -> Preview {
  signoff = Signoff { reviewer: caller.id, at: Clock.now(), reason: given.reason }
  ruling = ruling_after(given.ruling)
  database.read(request, state => {
    compare(state, state.decisions.supposing(signoff, state.catalog, id, ruling, given.blame), id)
  })
}

// `supposed` differs from the standing decisions only in this bundle's verdict.
fn compare(state: State, supposed: Decisions, id: Str) -> Preview {
  judged = error.found(state.catalog.bundles.get(id))
  others = tracing.reweighed_ids(state, supposed, judged).keys().filter(other => other != id)
  moves = find_moves(state, supposed, others)
  Preview {
    status: quarantine.status(supposed, id, judged),
    would_hold: describe(state, supposed, moves.held),
    would_release: describe(state, supposed, moves.released),
  }
}

fn stored_bundle(state: State, id: Str) -> Bundle {
  state.catalog.bundles.get(id) else panic("a traced bundle is stored")
}

data Moves { held: List<Text> = [], released: List<Text> = [] }

fn find_moves(state: State, supposed: Decisions, ids: [Text]) -> Moves {
  var moves = Moves {}
  for id in ids {
    row = stored_bundle(state, id)
    now = quarantine.status(state.decisions, id, row)
    later = quarantine.status(supposed, id, row)
    if now.is_served and later is :held { moves.held.push(id) }
    if now is :held and later.is_served { moves.released.push(id) }
  }

  moves
}

fn describe(state: State, supposed: Decisions, ids: [Text]) -> Affected {
  oldest_first = ids.sorted()
  Affected {
    count: ids.size,
    advertisers: Set.of(ids.map(id => stored_bundle(state, id).advertiser)).size,
    bundles: oldest_first.first_items(max_bundles_shown)
      .map(id => evidence.summary(supposed, id, stored_bundle(state, id))),
  }
}
