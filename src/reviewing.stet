// The routes by which reviewers examine a bundle or a file, and decide on it.
import error
import json { Json }
import server/http { Request, Response, Staff }
import server/verbs { Verbs }
import ./bundle { Digest }
import ./downloads
import ./evidence { BundleReport, FileReport }
import ./paging { PageQuery }
import ./proposal { Grounds, Proposal }
import ./state { State, database }
import ./verdict { Ruling }

pub fn add_routes(edit router: http.Router<Text>) {
  claim before http.Router.adds(_, route, _) { route.entry is :staff }

  router.read("GET /review/bundles/:id", show_bundle)
  router.stream("GET /review/bundles/:id/files/*", download)
  router.write("PUT /review/bundles/:id/verdict", give_verdict)
  router.write("DELETE /review/bundles/:id/verdict", reverse_verdict)
  router.read("GET /review/files/:digest", show_file)
  router.read("GET /review/trusted", list_trusted)
  router.write("PUT /review/trusted/:digest", trust)
  router.write("DELETE /review/trusted/:digest", stop_trusting)
}

fn bundle_report(state: State, id: Str) -> BundleReport {
  evidence.on_bundle(state.catalog, state.decisions, id, error.found(state.catalog.bundles.get(id)))
}

fn show_bundle(_: Staff<Text>, request: Request, id: Str) -> BundleReport {
  database.read(request, state => bundle_report(state, id))
}

fn download(_: Staff<Text>, edit out: http.Stream, request: Request, id: Str, path: http.Rest) {
  row = database.read(request, state => error.found(state.catalog.bundles.get(id)))
  downloads.send(request, row, path.text, edit out)
}

fn give_verdict(
  caller: Staff<Text>,
  request: Request,
  id: Str,
  given: Proposal<Ruling>,
) -> Response {
  database.write(request, caller, (state, tx) => {
    tx.allow_when_full()  // Filling the disk mustn't keep a bad ad running.
    state.decisions.judge(tx, state.catalog, id, proposal.from_verdict(given))
    http.json_of(200, bundle_report(state, id))
  })
}

fn reverse_verdict(caller: Staff<Text>, request: Request, id: Str) -> Response {
  database.write(request, caller, (state, tx) => {
    state.decisions.reverse_verdict(tx, state.catalog, id)
    http.json_of(200, bundle_report(state, id))
  })
}

fn show_file(_: Staff<Text>, request: Request, digest: Digest) -> FileReport {
  database.read(request, state => evidence.on_file(state.decisions, digest))
}

data TrustedFiles is Json { files: List<FileReport>, next: Text? }

fn list_trusted(_: Staff<Text>, request: Request, query: PageQuery) -> TrustedFiles {
  database.read(request, state => {
    rows = state.decisions.trusted.all()
    page =
      rows.page(query.from, query.limit, (digest, _) => evidence.on_file(state.decisions, digest))
    TrustedFiles { files: page.items, next: page.next }
  })
}

// The file needn't be stored yet, so a library's release can be trusted before any ad uses it.
fn trust(caller: Staff<Text>, request: Request, digest: Digest, given: Grounds) -> Response {
  database.write(request, caller, (state, tx) => {
    state.decisions.trust(tx, digest, given.reason)
    http.json_of(200, evidence.on_file(state.decisions, digest))
  })
}

fn stop_trusting(caller: Staff<Text>, request: Request, digest: Digest) -> Response {
  database.write(request, caller, (state, _) => {
    state.decisions.stop_trusting(digest)
    http.json_of(200, evidence.on_file(state.decisions, digest))
  })
}
