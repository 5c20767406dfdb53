// The routes for an advertiser's own bundles.
import json { Json }
import multipart
import server/http { Request, Response, SignedIn }
import server/verbs { Verbs }
import ./bundle { Bundle, Entry }
import ./state { database }
import ./upload_form

const max_upload_bytes = 10 << 20

pub fn add_routes(edit router: http.Router<Text>) {
  router.with(http.Options { max_body: max_upload_bytes }, group => {
    group.write("POST /bundles", upload)
  })
}

data OwnBundle is Json { id: Text, name: Text, uploaded_at: Moment, files: List<Entry> }

fn own_bundle(id: Str, row: Bundle) -> OwnBundle {
  OwnBundle { id, name: row.name, uploaded_at: row.uploaded_at, files: row.entries }
}

fn upload(caller: SignedIn<Text>, request: Request, form: multipart.Form) -> Response {
  sent = request.compute(() => upload_form.parse(form))
  database.change(caller, (state, tx) => {
    added = state.catalog.add_bundle(edit tx, sent.name, sent.entries)
    http.json_of(if added.is_new { 201 } else { 200 }, own_bundle(added.id, added.bundle))
  })
}
