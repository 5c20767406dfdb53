// The public routes, from which the exchange fetches the ads that may run.
import error
import json { Json }
import server/http { Anyone, Request }
import server/verbs { Verbs }
import ./bundle { Bundle, Entry }
import ./downloads
import ./quarantine
import ./state { State, database }

pub fn add_routes(edit router: http.Router<Text>) {
  router.read("GET /ads/:id", show)
  router.stream("GET /ads/:id/files/*", download)
}

// A held or condemned ad gets 404, as if it didn't exist.
fn find_served(state: State, id: Str) -> Bundle {
  claim succeeds
    == (state.catalog.bundles.row(id) is some(row)
      and quarantine.status(state.decisions, id, row) is not :held | :condemned)

  claim if succeeds { state.catalog.bundles.row(id) == result }

  ad = error.found(state.catalog.bundles.get(id))
  if not quarantine.status(state.decisions, id, ad).is_served { fail error.not_found() }
  ad
}

data Ad is Json { files: List<Entry> }

fn show(_: Anyone, request: Request, id: Str) -> http.Response {
  ad = database.read(request, state => find_served(state, id))
  http.json_of(200, Ad { files: ad.entries }).header("cache-control", "no-store")
}

fn download(_: Anyone, edit out: http.Stream, request: Request, id: Str, path: http.Rest) {
  ad = database.read(request, state => find_served(state, id))
  downloads.send(request, ad, path.text, edit out)
}
