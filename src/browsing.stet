// The route by which reviewers list the bundles, newest first, by their status or by a file.
import error
import system
import server/http { Request, Staff }
import server/store
import server/verbs { Verbs }
import ./bundle { Bundle, Digest }
import ./evidence { Summaries }
import ./paging { PageSize }
import ./quarantine { Status }
import ./state { State, database }
import ./verdict { Ruling }

pub fn add_routes(edit router: http.Router<Text>) {
  claim before http.Router.adds(_, route, _) { route.entry is :staff }

  router.read("GET /review/bundles", list_bundles)
}

data BundleQuery is http.Query {
  status: Status?,
  file: Digest?? = none,  // It's `some(none)` for an empty `file=`.
  from: Text = "",
  limit: PageSize = paging.default_size,
}

fn list_bundles(_: Staff<Text>, request: Request, query: BundleQuery) -> Summaries {
  database.read(request, state => bundles_page(state, query))
}

// Each item is a bundle and its id.
type BundlePage = store.Page<(Text, Bundle)>

fn bundles_page(state: State, query: BundleQuery) -> Summaries {
  file = query.file.map(given => error.check_field("file", given, "can't be empty"))
  page = match query.status {
    none => newest_bundles(state, file, none, query.from, query.limit)
    some(:condemned) => newest_bundles(state, file, :condemned, query.from, query.limit)
    some(:cleared) => newest_bundles(state, file, :cleared, query.from, query.limit)
    some(:held) => scanned_page(state, file, :held, query.from, query.limit)
    some(:unreviewed) => scanned_page(state, file, :unreviewed, query.from, query.limit)
  }

  bundles = page.items.map(((id, row)) => evidence.summary(state.decisions, id, row))
  Summaries { bundles, next: page.next }
}

// Returns a page of the bundles that have this file and this ruling, where either is given.
fn newest_bundles(
  state: State,
  file: Digest?,
  ruling: Ruling?,
  from: Str,
  limit: Int,
) -> BundlePage {
  // The verdicts' indexes of files won't do, since a condemnation's leave out those that it spares.
  if file is some(digest) {
    having = state.catalog.bundles.all_with_key(it => it.file, digest)
    return newest_first(having, from, limit, (id, row) => {
      if ruling is none or state.decisions.ruling_on(id) == ruling { row } else { none }
    })
  }

  if ruling is some(given) {
    verdicts = state.decisions.verdicts.all_with_key(it => it.ruling, given.name)
    return newest_first(verdicts, from, limit, (id, _) => state.catalog.stored_bundle(id))
  }

  newest_first(state.catalog.bundles.all(), from, limit, (_, row) => row)
}

// A page ends early once it has read this much of the bundles, since it has to weigh all their
// files. That's up to about 4,000 files.
const max_bytes_scored = 512 << 10

// `to_bundle` returns a row's bundle, or none to leave it out.
fn newest_first<V: Copy + Owned, O: store.Order<Text, V, store.InMemory>>(
  take rows: store.Iter<Text, V, store.InMemory, O>,
  from: Str,
  limit: Int,
  to_bundle: fn(Text, V) -> Bundle?,
) -> BundlePage {
  rows.reversed().page(from, limit, (id, row) => (id, try to_bundle(id, row)), max_bytes_scored)
}

// Holds aren't saved, so no index has these statuses, and a page may end before it finds a match.
// The walk can't pick the matches itself, since the rows that it left out wouldn't count toward
// `max_bytes_scored`, and one page might then score every bundle.
fn scanned_page(state: State, file: Digest?, status: Status, from: Str, limit: Int) -> BundlePage {
  scanned = newest_bundles(state, file, none, from, system.no_limit)
  var items = List<(Text, Bundle)>()
  for at, (id, row) in take scanned.items {
    if items.size == limit {
      // The store only gives a cursor for the end of a page, so this asks for one that ends here.
      return store.Page { items, next: newest_bundles(state, file, none, from, at).next }
    }

    if quarantine.status(state.decisions, id, row) == status { items.push((id, row)) }
  }

  store.Page { items, next: scanned.next }
}
