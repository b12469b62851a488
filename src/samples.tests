// Short ways to write listings in tests.
import codec
import sha256
import ./listings { Content, Entry, Listing }
import ./quotas { Quotas }
import ./steps { Step }

// Quotas that leave ample room for history.
pub fn quotas_of(paths: Int, bytes: Int) -> Quotas {
  Quotas { paths, bytes, history_paths: 250_000, history_bytes: 1 << 30 }
}

pub fn content_of(text: Str) -> Content {
  Content { size: text.size, sha256: codec.hex(sha256.sha256(text)) }
}

// Reads files and their text, as in "a.txt=one, docs/b.txt=two".
pub fn texts_of(files: Str) -> Map<Text, Text> {
  var texts = Map<Text, Text>()
  for file in files.split(',') {
    (path, text) = file.trim().cut('=')
    if text is some(present) { texts[path] = present }
  }

  texts
}

pub fn listing_of(files: Str) -> Listing {
  Map.of_pairs(texts_of(files).map((path, text) => (copy path, content_of(text))))
}

// It keeps their order, and checks nothing.
pub fn listing_from(entries: [Entry]) -> Listing {
  Map.of(entries, entry => (Text(entry.path), entry.content()))
}

pub fn contents(files: Listing) -> Set<Content> { Set.of(files.values()) }
pub fn bytes_in(all: Set<Content>) -> Int { all.keys().sum(content => content.size) }

// A small world, in which paths and contents often meet. It has files that can also be folders, and
// an empty file.
pub type Spot = Int where 0 <= it < 6
pub type Version = Int where 0 <= it < 4
const spots: List<Text> = ["a", "b", "c", "a/a", "a/b", "b/a/a"]
const versions: List<Text> = ["1", "2", "3", ""]

pub fn path_at(spot: Spot) -> Text { spots[spot] }
pub fn text_of(version: Version) -> Text { versions[version] }

pub fn clashes(a: Str, b: Str) -> Bool { a == b or a.starts_with("{b}/") or b.starts_with("{a}/") }

pub fn is_skipped(skip: [Text], path: Str) -> Bool { skip.any(entry => clashes(path, entry)) }

// A file that clashes with an earlier one is left out.
pub fn small_listing(files: [(Spot, Version)]) -> Listing {
  var listing = Listing()
  for (spot, version) in files {
    path = path_at(spot)
    if not listing.any((other, _) => clashes(path, other)) {
      listing[path] = content_of(text_of(version))
    }
  }

  listing
}

// Adds a file as a file system would, and fails the test if anything is in its way.
pub fn create(edit listing: Listing, path: Str, content: Content) {
  expect not listing.any((other, _) => clashes(path, other))
  listing[path] = content
}

// Removes a file, and fails the test unless it had this content.
pub fn remove(edit listing: Listing, path: Str, content: Content) {
  expect listing.swap_remove(path) == content
}

// Carries out a step on a device's files. It fails the test if a file system couldn't, or if a file
// isn't the version that the step names.
pub fn carry_out(edit disk: Listing, step: Step) {
  match step {
    :conflict_copy(move) | :rename(move) => {
      content = disk[move.from]
      expect content.sha256 == move.sha256
      create(edit disk, move.to, content)
      remove(edit disk, move.from, content)
    }
    :delete(deletion) => expect disk.swap_remove(deletion.path)?.sha256 == deletion.sha256
    :download(download) => {
      expect disk.swap_remove(download.path)?.sha256 == download.replaces
      create(edit disk, download.path, Content { size: download.size, sha256: download.sha256 })
    }
    :upload(upload) => if upload.needs_bytes {
      expect upload.from is some(from) and disk[from].sha256 == upload.sha256
    }
    :delete_stored(_) | :rename_stored(_) | :commit | :finish => {}
  }
}

// Makes the change to the stored files that a step announces.
pub fn carry_out_stored(edit stored: Listing, step: Step) {
  match step {
    :delete_stored(deletion) => carry_out(edit stored, :delete(deletion))
    :rename_stored(move) => carry_out(edit stored, :rename(move))
    :upload(upload) => stored[upload.to] = Content { size: upload.size, sha256: upload.sha256 }
    :commit | :conflict_copy(_) | :delete(_) | :rename(_) | :download(_) | :finish => {}
  }
}

pub fn describe(steps: [Step]) -> Text {
  lines = steps.map(step => match step {
    :delete_stored(deletion) => "delete_stored {deletion.path}"
    :rename_stored(move) => "rename_stored {move.from} > {move.to}"
    :upload(upload) => {
      source = if upload.from is some(from) and from != upload.to { "{from} > " } else { "" }
      "upload {source}{upload.to}{if upload.needs_bytes { "" } else { " without bytes" }}"
    }
    :commit => "commit"
    :conflict_copy(move) => "conflict_copy {move.from} > {move.to}"
    :delete(deletion) => "delete {deletion.path}"
    :rename(move) => "rename {move.from} > {move.to}"
    :download(download) => "download {download.path}"
    :finish => "finish"
  })

  lines.join(", ")
}
