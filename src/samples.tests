// Short ways to write listings in tests.
import codec
import sha256
import ./listings { Content, Listing }

pub fn content_of(text: Str) -> Content {
  Content { size: text.size, sha256: codec.hex(sha256.sha256(text)) }
}

// Reads files and their text, as in "a.txt=one, docs/b.txt=two".
pub fn texts_of(files: Str) -> Map<Text, Text> {
  var texts = Map<Text, Text>()
  for file in files.split(',') {
    (path, text) = file.trim().cut('=')
    if text is some(present) { texts[path] = present }
  }

  texts
}

pub fn listing_of(files: Str) -> Listing {
  Map.of_pairs(texts_of(files).map((path, text) => (copy path, content_of(text))))
}
