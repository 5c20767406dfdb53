// The route that ranks the suspicious bundles for reviewers.
import error
import server/http { Request, Staff }
import server/verbs { Verbs }
import ./evidence { Summaries }
import ./paging { PageSize }
import ./quarantine
import ./state { State, database }
import ./tracing
import ./weights

pub fn add_routes(edit router: http.Router<Text>) {
  claim before http.Router.adds(_, route, _) { route.entry is :staff }

  router.read("GET /review/queue", list_queue)
}

data Suspect { id: Text, score: Size }

// The highest score comes first, and then the oldest bundle.
fn Suspect.rank(self) -> (Int, Str) { (-@score, @id) }

fn Suspect.cursor(self) -> Text { "{@score}-{@id}" }

fn parse_cursor(cursor: Str) -> Suspect? {
  (score, id) = cursor.cut('-')
  Suspect { id: try id, score: try Size.of(try score.to_int()) }
}

// Returns the bundles that have no verdict and a score of `min_score` or more.
fn find_suspects(state: State, min_score: MinScore) -> List<Suspect> {
  claim result.all_distinct(suspect => suspect.id)
  claim every suspect in result {
    state.catalog.bundles.row(suspect.id) is some(row)
      and if quarantine.score(state.decisions, row) returns score { suspect.score == score }
  }

  claim every id: Text {
    if state.catalog.bundles.row(id) is some(row)
        and quarantine.score(state.decisions, row) returns score {
      result.any(suspect => suspect.id == id)
        == (score >= min_score and state.decisions.verdicts.row(id) is none)
    }
  }

  // By default, that's just the bundles that are held.
  claim every id: Text {
    if min_score == weights.hold_threshold
        and state.catalog.bundles.row(id) is some(row)
        and quarantine.status(state.decisions, id, row) returns status {
      result.any(suspect => suspect.id == id) == (status is :held)
    }
  }

  tracing.all_scores(state).filter_map((id, score) => {
    if score >= min_score and not state.decisions.verdicts.has(id) {
      Suspect { id, score }
    } else {
      none
    }
  })
}

type MinScore = Int where it >= 1

data QueueQuery is http.Query {
  min_score: MinScore = weights.hold_threshold,
  related_to: Text?,
  from: Text?,
  limit: PageSize = paging.default_size,
}

fn list_queue(_: Staff<Text>, request: Request, query: QueueQuery) -> Summaries {
  database.read(request, state => {
    var suspects = find_suspects(state, query.min_score)
    if query.related_to is some(id) {
      related = tracing.related_ids(state, error.found(state.catalog.bundles.get(id)))
      suspects.retain(suspect => related.has(suspect.id))
    }

    if query.from is some(cursor) {
      last_seen = error.check_field("from", parse_cursor(cursor), "isn't a page's `next`")
      suspects.retain(suspect => suspect.rank() > last_seen.rank())
    }

    suspects.sort_by(suspect => suspect.rank())
    bundles = suspects.first_items(query.limit).map(suspect => {
      evidence.summary(state.decisions, suspect.id, state.catalog.stored_bundle(suspect.id))
    })

    next = if suspects.size > query.limit { some(suspects[query.limit - 1].cursor()) } else { none }
    Summaries { bundles, next }
  })
}
