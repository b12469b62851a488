// Short ways to write listings in tests.
import codec
import sha256
import ./listings { Content, Listing }

pub fn content_of(text: Str) -> Content {
  Content { size: text.size, sha256: codec.hex(sha256.sha256(text)) }
}

// Reads files and their text, as in "a.txt=one, docs/b.txt=two".
pub fn texts_of(files: Str) -> Map<Text, Text> {
  var texts = Map<Text, Text>()
  for file in files.split(',') {
    (path, text) = file.trim().cut('=')
    if text is some(present) { texts[path] = present }
  }

  texts
}

pub fn listing_of(files: Str) -> Listing {
  Map.of_pairs(texts_of(files).map((path, text) => (copy path, content_of(text))))
}

// A small world, in which paths and contents often meet. It has files that can also be folders, and
// an empty file.
pub type Spot = Int where 0 <= it < 6
pub type Version = Int where 0 <= it < 4
const spots: List<Text> = ["a", "b", "c", "a/a", "a/b", "b/a/a"]
const versions: List<Text> = ["1", "2", "3", ""]

pub fn path_at(spot: Spot) -> Text { spots[spot] }
pub fn text_of(version: Version) -> Text { versions[version] }

pub fn clashes(a: Str, b: Str) -> Bool { a == b or a.starts_with("{b}/") or b.starts_with("{a}/") }

// A file that clashes with an earlier one is left out.
pub fn small_listing(files: [(Spot, Version)]) -> Listing {
  var listing = Listing()
  for (spot, version) in files {
    path = path_at(spot)
    if not listing.any((other, _) => clashes(path, other)) {
      listing[path] = content_of(text_of(version))
    }
  }

  listing
}

// Adds a file as a file system would, and fails the test if anything is in its way.
pub fn create(edit listing: Listing, path: Str, content: Content) {
  expect not listing.any((other, _) => clashes(path, other))
  listing[path] = content
}

// Removes a file, and fails the test unless it had this content.
pub fn remove(edit listing: Listing, path: Str, content: Content) {
  expect listing.swap_remove(path) == content
}
