import server/scenarios { Reply, TestClient }
import ./clients { sign_up, with_server }

with scenarios

// Each part is the end of its Content-Disposition header, and its content. The form is written by
// hand, since `multipart.encode` won't write all that a client can send.
fn post_form(client: TestClient, name: Str, parts: [(List<u8>, Text)]) -> Reply {
  opening = "--edge\r\ncontent-disposition: form-data; "
  var body = concat([opening, "name=name\r\n\r\n{name}\r\n"])
  for (disposition, content) in parts {
    body += concat([opening, disposition, "\r\n\r\n{content}\r\n"])
  }

  client.with_header("content-type", "multipart/form-data; boundary=edge")
    .call_with_bytes("POST", "/bundles", concat([body, "--edge--\r\n"]))
}

fn file_at(path: [u8]) -> List<u8> {
  concat([`name=file; filename="`, path.replace(`\`, `\\`).replace(`"`, `\"`), `"`])
}

test "a path that no download could ask for is refused" {
  with_server(() => {
    ann = sign_up("ann")
    for path in ["..;/ad.js", "ad;.", "img;v2/ad.png", "a\u{1}.js"] {
      expect post_form(ann, "sale", [(file_at(path), "script")]).status() == 400
    }

    latin1_path: List<u8> = ['c', 'a', 'f', 0xe9]
    expect post_form(ann, "sale", [(file_at(latin1_path), "script")]).status() == 400
    expect post_form(ann, "sale", [(file_at("img/café;v2.png"), "picture")]).status() == 201
  })
}
