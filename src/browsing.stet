// The route by which reviewers list all the bundles, newest first, or those with a status or a
// file.
import error
import system
import server/http { Request, Staff }
import server/store
import server/verbs { Verbs }
import ./bundle { Bundle, Digest }
import ./evidence { Summaries, Summary }
import ./paging { PageSize }
import ./quarantine { Status }
import ./state { State, database }
import ./verdict { Ruling }

pub fn add_routes(edit router: http.Router<Text>) {
  claim before http.Router.adds(_, route, _) { route.entry is :staff }

  router.read("GET /review/bundles", list_bundles)
}

data BundleQuery is http.Query {
  status: Status?,
  file: Digest?? = none,  // It's `some(none)` for an empty `file=`.
  from: Text = "",
  limit: PageSize = paging.default_size,
}

fn list_bundles(_: Staff<Text>, request: Request, query: BundleQuery) -> Summaries {
  database.read(request, state => bundles_page(state, query))
}

fn bundles_page(state: State, query: BundleQuery) -> Summaries {
  file = query.file.map(given => error.check_field("file", given, "can't be empty"))
  match query.status {
    some(:condemned) => judged_page(state, :condemned, file, query)
    some(:cleared) => judged_page(state, :cleared, file, query)
    some(:held | :unreviewed) | none => scanned_page(state, file, query)
  }
}

// A page ends early once it has read this much of the bundles, since it has to weigh all their
// files. That's up to about 4,000 files.
const max_bytes_scored = 512 << 10

fn judged_page(state: State, ruling: Ruling, file: Digest?, query: BundleQuery) -> Summaries {
  page = if file is some(digest) {
    // The verdicts' own indexes won't do, since a condemnation's leave out the files that it
    // spares.
    rows = state.catalog.bundles.all_with_key(it => it.file, digest).reversed()
    rows.page(
      query.from,
      query.limit,
      (id, row) => if state.decisions.ruling_on(id) == ruling { (id, row) } else { none },
      max_bytes_scored,
    )
  } else {
    verdicts = state.decisions.verdicts.all_with_key(it => it.ruling, ruling.name).reversed()
    verdicts.page(
      query.from,
      query.limit,
      (id, _) => (id, state.catalog.stored_bundle(id)),
      max_bytes_scored,
    )
  }

  bundles = page.items.map(((id, row)) => evidence.summary(state.decisions, id, row))
  Summaries { bundles, next: page.next }
}

fn newest_bundles(
  state: State,
  file: Digest?,
  from: Str,
  limit: Int,
) -> store.Page<(Text, Bundle)> {
  if file is some(digest) {
    rows = state.catalog.bundles.all_with_key(it => it.file, digest).reversed()
    return rows.page(from, limit, (id, row) => (id, row), max_bytes_scored)
  }

  state.catalog.bundles.all().reversed().page(from, limit, (id, row) => (id, row), max_bytes_scored)
}

// Holds aren't saved, so no index has these statuses, and a page may end before it finds a match.
fn scanned_page(state: State, file: Digest?, query: BundleQuery) -> Summaries {
  scanned = newest_bundles(state, file, query.from, system.no_limit)
  var bundles = List<Summary>()
  for at, (id, row) in scanned.items {
    if bundles.size == query.limit {
      return Summaries { bundles, next: newest_bundles(state, file, query.from, at).next }
    }

    if query.status is none or query.status == quarantine.status(state.decisions, id, row) {
      bundles.push(evidence.summary(state.decisions, id, row))
    }
  }

  Summaries { bundles, next: scanned.next }
}
