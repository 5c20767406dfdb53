// The routes by which reviewers find the bundles to look at.
import error
import json { Json }
import system
import server/http { Request, Staff }
import server/store
import server/verbs { Verbs }
import ./bundle { Bundle, Digest }
import ./evidence { Summary }
import ./paging { PageSize }
import ./quarantine { Status }
import ./state { State, database }
import ./tracing
import ./verdict { Ruling }
import ./weights

pub fn add_routes(edit router: http.Router<Text>) {
  claim before http.Router.adds(_, route, _) { route.entry is :staff }

  router.read("GET /review/queue", list_queue)
  router.read("GET /review/bundles", list_bundles)
}

data Summaries is Json { bundles: List<Summary>, next: Text? }

data Suspect { id: Text, score: Size }

// The highest score comes first, and then the oldest bundle.
fn Suspect.rank(self) -> (Int, Str) { (-@score, @id) }

fn Suspect.cursor(self) -> Text { "{@score}-{@id}" }

fn parse_cursor(cursor: Str) -> Suspect? {
  (score, id) = cursor.cut('-')
  Suspect { id: try id, score: try Size.of(try score.to_int()) }
}

// Returns the bundles that have no verdict and a score of `min_score` or more.
fn find_suspects(state: State, min_score: MinScore) -> List<Suspect> {
  claim result.all_distinct(suspect => suspect.id)
  claim every suspect in result {
    state.catalog.bundles.row(suspect.id) is some(row)
      and if quarantine.score(state.decisions, row) returns score { suspect.score == score }
  }

  claim every id: Text {
    if state.catalog.bundles.row(id) is some(row)
        and quarantine.score(state.decisions, row) returns score {
      result.any(suspect => suspect.id == id)
        == (score >= min_score and state.decisions.verdicts.row(id) is none)
    }
  }

  // By default, that's just the bundles that are held.
  claim every id: Text {
    if min_score == weights.hold_threshold
        and state.catalog.bundles.row(id) is some(row)
        and quarantine.status(state.decisions, id, row) returns status {
      result.any(suspect => suspect.id == id) == (status is :held)
    }
  }

  tracing.all_scores(state).filter_map((id, score) => {
    if score >= min_score and not state.decisions.verdicts.has(id) {
      Suspect { id, score }
    } else {
      none
    }
  })
}

type MinScore = Int where it >= 1

data QueueQuery is http.Query {
  min_score: MinScore = weights.hold_threshold,
  related_to: Text?,
  from: Text?,
  limit: PageSize = paging.default_size,
}

fn list_queue(_: Staff<Text>, request: Request, query: QueueQuery) -> Summaries {
  database.read(request, state => {
    var suspects = find_suspects(state, query.min_score)
    if query.related_to is some(id) {
      related = tracing.related_ids(state, error.found(state.catalog.bundles.get(id)))
      suspects.retain(suspect => related.has(suspect.id))
    }

    if query.from is some(cursor) {
      last_seen = error.check_field("from", parse_cursor(cursor), "isn't a page's `next`")
      suspects.retain(suspect => suspect.rank() > last_seen.rank())
    }

    suspects.sort_by(suspect => suspect.rank())
    bundles = suspects.first_items(query.limit).map(suspect => {
      evidence.summary(state.decisions, suspect.id, state.catalog.stored_bundle(suspect.id))
    })

    next = if suspects.size > query.limit { some(suspects[query.limit - 1].cursor()) } else { none }
    Summaries { bundles, next }
  })
}

data BundleQuery is http.Query {
  status: Status?,
  file: Digest?? = none,  // It's `some(none)` for an empty `file=`.
  from: Text = "",
  limit: PageSize = paging.default_size,
}

fn list_bundles(_: Staff<Text>, request: Request, query: BundleQuery) -> Summaries {
  database.read(request, state => bundles_page(state, query))
}

fn bundles_page(state: State, query: BundleQuery) -> Summaries {
  file = query.file.map(given => error.check_field("file", given, "can't be empty"))
  match query.status {
    some(:condemned) => judged_page(state, :condemned, file, query)
    some(:cleared) => judged_page(state, :cleared, file, query)
    some(:held | :unreviewed) | none => scanned_page(state, file, query)
  }
}

// A page ends early once it has read this much of the bundles, since it has to weigh all their
// files. That's up to about 4,000 files.
const max_bytes_scored = 512 << 10

fn judged_page(state: State, ruling: Ruling, file: Digest?, query: BundleQuery) -> Summaries {
  page = if file is some(digest) {
    // The verdicts' own indexes won't do, since a condemnation's leave out the files that it
    // spares.
    rows = state.catalog.bundles.all_with_key(it => it.file, digest).reversed()
    rows.page(
      query.from,
      query.limit,
      (id, row) => if state.decisions.ruling_on(id) == ruling { (id, row) } else { none },
      max_bytes_scored,
    )
  } else {
    verdicts = state.decisions.verdicts.all_with_key(it => it.ruling, ruling.name).reversed()
    verdicts.page(
      query.from,
      query.limit,
      (id, _) => (id, state.catalog.stored_bundle(id)),
      max_bytes_scored,
    )
  }

  bundles = page.items.map(((id, row)) => evidence.summary(state.decisions, id, row))
  Summaries { bundles, next: page.next }
}

fn newest_bundles(
  state: State,
  file: Digest?,
  from: Str,
  limit: Int,
) -> store.Page<(Text, Bundle)> {
  if file is some(digest) {
    rows = state.catalog.bundles.all_with_key(it => it.file, digest).reversed()
    return rows.page(from, limit, (id, row) => (id, row), max_bytes_scored)
  }

  state.catalog.bundles.all().reversed().page(from, limit, (id, row) => (id, row), max_bytes_scored)
}

// Holds aren't saved, so no index has these statuses, and a page may end before it finds a match.
fn scanned_page(state: State, file: Digest?, query: BundleQuery) -> Summaries {
  scanned = newest_bundles(state, file, query.from, system.no_limit)
  var bundles = List<Summary>()
  for at, (id, row) in scanned.items {
    if bundles.size == query.limit {
      return Summaries { bundles, next: newest_bundles(state, file, query.from, at).next }
    }

    if query.status is none or query.status == quarantine.status(state.decisions, id, row) {
      bundles.push(evidence.summary(state.decisions, id, row))
    }
  }

  Summaries { bundles, next: scanned.next }
}
