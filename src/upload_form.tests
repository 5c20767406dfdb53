import server/scenarios { Reply, TestClient, anonymous }
import ./clients { sign_up, with_server }

with scenarios

// Each part is the end of its Content-Disposition header, and its content. The form is written by
// hand, since `multipart.encode` won't write all that a client can send.
fn post_form(client: TestClient, name: Str, parts: [(List<u8>, Text)]) -> Reply {
  opening = "--edge\r\ncontent-disposition: form-data; "
  var body = concat([opening, "name=name\r\n\r\n{name}\r\n"])
  for (disposition, content) in parts {
    body += concat([opening, disposition, "\r\n\r\n{content}\r\n"])
  }

  client.with_header("content-type", "multipart/form-data; boundary=edge")
    .call_with_bytes("POST", "/bundles", concat([body, "--edge--\r\n"]))
}

fn file_at(path: [u8]) -> List<u8> {
  concat([`name=file; filename="`, path.replace(`\`, `\\`).replace(`"`, `\"`), `"`])
}

test "a path that no download could ask for is refused" {
  with_server(() => {
    ann = sign_up("ann")
    for path in ["..;/ad.js", "ad;.", "img;v2/ad.png", "a\u{1}.js"] {
      expect post_form(ann, "sale", [(file_at(path), "script")]).status() == 400
    }

    latin1_path: List<u8> = ['c', 'a', 'f', 0xe9]
    expect post_form(ann, "sale", [(file_at(latin1_path), "script")]).status() == 400
    expect post_form(ann, "sale", [(file_at("img/café;v2.png"), "picture")]).status() == 201
  })
}

// What a browser leaves unescaped in a link's path.
const unescaped = ascii_set_where(c => c.is_letter() or c.is_digit() or "/-._~!$&'()*+,;=:@".has(c))

// Uploads a file, and returns whether it was accepted. If so, a link to it has to work.
fn expect_served_if_accepted(client: TestClient, path: [u8]) -> Bool {
  reply = post_form(client, bundle.digest_of(path), [(file_at(path), "script")])
  if reply.status() == 400 { return false }
  link = "/ads/{reply.text_at("id")}/files/{path.percent_encode(unescaped)}"
  expect anonymous().get(link).body == "script"
  true
}

test "whatever byte a path has, it's refused or its file is served there" {
  shape = each("X", "aXb", "aX/b", "a/X", "..X", "X..", "a/.Xb")
  with_server(() => {
    ann = sign_up("ann")
    for number in 0..=128 {
      byte = u8(number)
      is_accepted = expect_served_if_accepted(ann, shape.bytes.replace("X", [byte]))
      if byte is ' '..='~' and not `/\.;`.has(byte) { expect is_accepted }
    }
  })
}

table Piece | written: Str {
  letter    | "a"
  accented  | "é"
  dot       | "."
  slash     | "/"
  semicolon | ";"
  space     | " "
  hex_dot   | "%2e"
  hex_slash | "%2F"
}

type Pieces = List<Piece> where it.size <= 6

test "any path is refused, or its file is served there" (paths: [Pieces; 16]) {
  with_server(() => {
    ann = sign_up("ann")
    for pieces in paths {
      _ = expect_served_if_accepted(ann, pieces.map(piece => piece.written).join(""))
    }
  })
}

test "a file that's sent without a file name is refused, and not left out" {
  with_server(() => {
    ann = sign_up("ann")
    unnamed = each(`name=file`, `name=file; filename=""`)
    reply = post_form(ann, "sale", [(file_at("a.png"), "picture"), (copy unnamed.bytes, "script")])
    expect reply.status() == 400
  })
}
