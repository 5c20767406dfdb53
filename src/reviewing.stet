// The routes by which reviewers examine a bundle or a file, and decide on it.
import error
import json { Json }
import server/http { Request, Response, Staff }
import server/verbs { Verbs }
import ./decisions { Reason, Ruling }
import ./downloads
import ./evidence { BundleReport }
import ./state { State, database }

pub fn add_routes(edit router: http.Router<Text>) {
  router.read("GET /review/bundles/:id", show_bundle)
  router.stream("GET /review/bundles/:id/files/*", download)
  router.write("PUT /review/bundles/:id/verdict", give_verdict)
  router.write("DELETE /review/bundles/:id/verdict", reverse_verdict)
}

fn bundle_report(state: State, id: Str) -> BundleReport {
  evidence.on_bundle(state.decisions, id, error.found(state.catalog.bundles.get(id)))
}

fn show_bundle(_: Staff<Text>, request: Request, id: Str) -> BundleReport {
  database.read(request, state => bundle_report(state, id))
}

fn download(_: Staff<Text>, edit out: http.Stream, request: Request, id: Str, path: http.Rest) {
  row = database.read(request, state => error.found(state.catalog.bundles.get(id)))
  downloads.send(request, row, path.text, edit out)
}

data NewVerdict is Json { ruling: Ruling, reason: Reason = "" }

fn give_verdict(caller: Staff<Text>, request: Request, id: Str, given: NewVerdict) -> Response {
  database.write(request, caller, (state, tx) => {
    tx.allow_when_full()  // Filling the disk mustn't keep a bad ad running.
    state.decisions.judge(tx, state.catalog, id, given.ruling, given.reason)
    http.json_of(200, bundle_report(state, id))
  })
}

fn reverse_verdict(caller: Staff<Text>, request: Request, id: Str) -> Response {
  database.write(request, caller, (state, _) => {
    state.decisions.reverse_verdict(id)
    http.json_of(200, bundle_report(state, id))
  })
}
