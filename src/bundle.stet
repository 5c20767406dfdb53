// A bundle: one ad, as a list of paths and the files at them.
import codec
import sha256

pub const max_files = 200

// A file's SHA-256 in lower-case hex. It's all that identifies a file, so renaming one hides
// nothing.
pub type Digest = Text where is_digest(it), "must be a SHA-256 in lower-case hex"

fn is_digest(text: Str) -> Bool {
  text.size == 64 and text.bytes.all(byte => byte is '0'..='9' | 'a'..='f')
}

pub fn digest_of(content: [u8]) -> Digest { codec.hex(sha256.sha256(content)) }

pub type Name = Text where 1 <= it.size <= 200
pub type FilePath = Text where is_file_path(it)

// A path has to be usable as the end of a URL.
fn is_file_path(text: Str) -> Bool {
  text.size <= 255
    and text.split('/').all(part => part is not "" | "." | "..")
    and text.chars.all(char => char != '\\' and not char.is_unsafe_to_print())
}

expect is_file_path(each("ad.js", "img/café 1.png", ".hidden", "a..b"))
expect not is_file_path(each("", "/a", "a/", "a//b", "../a", "a/./b", "a\\b", "a\nb"))
expect is_file_path("a".repeat(255)) and not is_file_path("a".repeat(256))

pub data Entry { path: FilePath, digest: Digest, size: Size }
pub data Bundle { advertiser: Text, name: Name, uploaded_at: Moment, entries: List<Entry> }

pub spec fn Bundle.has(self, digest: Digest) -> Bool {
  any entry in @entries { entry.digest == digest }
}

// Each distinct file once, however many paths it's at.
pub fn Bundle.digests(self) -> List<Digest> {
  claim result.all_distinct(digest => digest)
  claim every entry in @entries { result.has(entry.digest) }
  claim every digest in result {
    any entry in @entries { entry.digest == digest }
  }

  Set.of(@entries.map(entry => entry.digest)).keys()
}
