// The routes for an advertiser's own bundles.
import error
import json { Json }
import multipart
import server/attachments
import server/http { Request, Response, SignedIn }
import server/verbs { Verbs }
import ./bundle { Bundle, Entry }
import ./downloads
import ./mending
import ./open_files
import ./paging { PageQuery }
import ./quarantine { Status }
import ./state { State, database }
import ./upload_form { Upload }

const max_upload_bytes = 10 << 20

pub fn add_routes(edit router: http.Router<Text>) {
  router.read("GET /bundles", list)
  router.read("GET /bundles/:id", show)
  router.stream("GET /bundles/:id/files/*", download)
  router.with(http.Options { max_body: max_upload_bytes }, group => {
    group.write("POST /bundles", upload)
  })
}

// This has no score or evidence, which would tell a deceptive advertiser what to change.
pub data OwnBundle is Json {
  id: Text,
  name: Text,
  uploaded_at: Moment,
  status: Status,
  files: List<Entry>,
}

fn own_bundle(state: State, id: Str, row: Bundle) -> OwnBundle {
  status = quarantine.status(state.decisions, id, row)
  OwnBundle { id, name: row.name, uploaded_at: row.uploaded_at, status, files: row.entries }
}

// Someone else's bundle gets 404, as if it didn't exist.
fn find_own(state: State, viewer: Str, id: Str) -> Bundle {
  claim succeeds == (state.catalog.bundles.row(id)?.advertiser == viewer)
  claim if succeeds { state.catalog.bundles.row(id) == result }

  row = error.found(state.catalog.bundles.get(id))
  if row.advertiser != viewer { fail error.not_found() }
  row
}

fn upload(caller: SignedIn<Text>, request: Request, form: multipart.Form) -> Response {
  sent = request.compute(() => upload_form.parse(form))
  contents = form.files.map(file => file.content[..])
  open_files.in_turn(caller.id, contents.size, () => save(caller, sent, contents))
}

fn save(caller: SignedIn<Text>, sent: Upload, contents: [[u8]]) -> Response {
  damaged = mending.damaged_copies(sent.entries)

  // Even a file that's already stored is written, and then dropped unless it mends the stored copy.
  // That doesn't hide that it was stored, since reading that copy back takes time too.
  folder = database.upload_folder()
  attachments.create_many(caller, caller.id, folder, contents, database, (state, tx, files) => {
    state.catalog.add_files(files, damaged)
    added = state.catalog.add_bundle(edit tx, sent.name, sent.entries)
    http.json_of(if added.is_new { 201 } else { 200 }, own_bundle(state, added.id, added.bundle))
  })
}

data OwnBundles is Json { bundles: List<OwnBundle>, next: Text? }

fn list(caller: SignedIn<Text>, request: Request, query: PageQuery) -> OwnBundles {
  database.read(request, state => list_own(state, caller.id, query))
}

fn list_own(state: State, viewer: Str, query: PageQuery) -> OwnBundles {
  claim every listed in result.bundles {
    state.catalog.bundles.row(listed.id)?.advertiser == viewer
  }

  rows = state.catalog.bundles.all_with_key(it => it.advertiser, viewer).reversed()
  page = rows.page(query.from, query.limit, (id, row) => (id, row))
  bundles = page.items.map(((id, row)) => own_bundle(state, id, row))
  OwnBundles { bundles, next: page.next }
}

fn show(caller: SignedIn<Text>, request: Request, id: Str) -> OwnBundle {
  database.read(request, state => show_own(state, caller.id, id))
}

pub fn show_own(state: State, viewer: Str, id: Str) -> OwnBundle {
  own_bundle(state, id, find_own(state, viewer, id))
}

fn download(
  caller: SignedIn<Text>,
  edit out: http.Stream,
  request: Request,
  id: Str,
  path: http.Rest,
) {
  claim before downloads.send(_, sent, _, _) { find_own(viewer: caller.id, id: id) returned sent }

  row = database.read(request, state => find_own(state, caller.id, id))
  downloads.send(request, row, path.text, edit out)
}
