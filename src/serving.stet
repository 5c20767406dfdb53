// The public routes, from which the exchange fetches the ads that may run.
import error
import json { Json }
import server/http { Anyone, Request }
import server/verbs { Verbs }
import ./bundle { Bundle, Entry }
import ./downloads
import ./quarantine
import ./state { State, database }

pub fn add_routes(edit router: http.Router<Text>) {
  router.read("GET /ads/:id", show)
  router.stream("GET /ads/:id/files/*", download)
}

// A held or condemned ad gets 404, as if it didn't exist.
fn find_served(state: State, id: Str) -> Bundle {
  claim succeeds
    == (state.catalog.bundles.row(id) is some(row)
      and quarantine.status(state.decisions, id, row) is not :held | :condemned)

  claim if succeeds { state.catalog.bundles.row(id) == result }

  ad = error.found(state.catalog.bundles.get(id))
  if not quarantine.status(state.decisions, id, ad).is_served { fail error.not_found() }
  ad
}

// An ad that's served after an advertiser's change wasn't held or condemned before it.
// `State.rules` proves what this requires of every change that isn't a reviewer's.
pub proof fn advertisers_release_nothing(before: State, after: State, id: Text) {
  require after.only_adds_uploads_to(before), before.catalog.bundles.row(id) is not none
  claim if find_served(after, id) returns ad {
    before.catalog.bundles.row(id) == ad
      and quarantine.status(before.decisions, id, ad) is not :held | :condemned
  }
}

pub data Ad is Json { files: List<Entry> }

pub fn show_ad(state: State, id: Str) -> Ad { Ad { files: find_served(state, id).entries } }

fn show(_: Anyone, request: Request, id: Str) -> http.Response {
  claim if succeeds { find_served(id: id) returned _ }

  ad = database.read(request, state => show_ad(state, id))
  http.json_of(200, ad).header("cache-control", "no-store")
}

fn download(_: Anyone, edit out: http.Stream, request: Request, id: Str, path: http.Rest) {
  claim before downloads.send(_, sent, _, _) { find_served(id: id) returned sent }

  ad = database.read(request, state => find_served(state, id))
  downloads.send(request, ad, path.text, edit out)
}
