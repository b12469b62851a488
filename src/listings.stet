// What a folder holds: the size and the checksum of the file at each path.
import json { Json }
import ./paths { FilePath, Layout }

pub const max_file_bytes = 4 << 30
pub const max_files = 50_000
pub const max_total_path_bytes = 8_000_000

pub type FileSize = Int where 0 <= it <= max_file_bytes

pub type Checksum = Text
  where it.size == 64 and it.bytes.all(byte => byte is '0'..='9' | 'a'..='f'),
    "must be a SHA-256 hash in lower-case hex"

pub data Content { size: FileSize, sha256: Checksum }

pub type Listing = Map<Text, Content>

// Whether a disk can have all of these files at once.
pub spec fn can_exist(listing: Listing) -> Bool {
  every a: Text {
    every b: Text {
      if listing.has(a) and listing.has(b) and paths.clash(a, b) { a == b }
    }
  }
}

// One file, as it's sent and received.
pub data Entry is Json { path: FilePath, size: FileSize, sha256: Checksum }

pub fn Entry.new(path: Str, content: Content) -> Entry {
  Entry { path, size: content.size, sha256: content.sha256 }
}

pub fn Entry.content(self) -> Content { Content { size: @size, sha256: @sha256 } }

// The entry at this position has an earlier one's path, or one of the two is a folder of the other.
pub data Clash { index: Int }

pub spec fn are_apart(entries: [Entry]) -> Bool {
  every j in 0..entries.size {
    every i in 0..j { not paths.clash(entries[i].path, entries[j].path) }
  }
}

// The listing is in the order of its paths, so that a plan doesn't depend on the entries' order.
pub fn from_entries(entries: [Entry]) -> Listing {
  claim succeeds == are_apart(entries)
  claim if succeeds { can_exist(result) }

  // A file that was left out here would be deleted.
  claim if succeeds {
    every entry in entries {
      result.get(entry.path) == Content { size: entry.size, sha256: entry.sha256 }
    }
  }

  claim if succeeds {
    every path, _ in result {
      any entry in entries { entry.path == path }
    }
  }

  var layout = Layout([])
  for index, entry in entries {
    invariant are_apart(entries[..index]) and layout.can_exist()
    invariant every path: Text {
      layout.paths.has(path) == any earlier in entries[..index] { earlier.path == path }
    }

    if not layout.is_free(entry.path) { fail Clash { index } }
    layout.add(entry.path)
  }

  in_order = entries.sorted_by(entry => entry.path[..])
  Map.of(in_order, entry => (Text(entry.path), entry.content()))
}

pub spec fn fits_limits(listing: Listing) -> Bool {
  opaque
  listing.size <= max_files
    and listing.entry_list().sum(entry => entry.key.size) <= max_total_path_bytes
}

pub proof fn limits_ignore_order(a: Listing, b: Listing) {
  about fits_limits(a), fits_limits(b)
  claim if a == b { fits_limits(a) == fits_limits(b) }

  if a == b { permutation_of_equal_maps(a, b) }
}

pub fn is_within_limits(listing: Listing) -> Bool {
  claim result == fits_limits(listing)

  listing.size <= max_files and listing.keys().sum(path => path.size) <= max_total_path_bytes
}

// A path whose file is added, replaced or removed.
pub data Change { path: Text, before: Content?, after: Content? }

pub spec fn touches(found: [Change], path: Str) -> Bool {
  any change in found { change.path == path }
}

pub spec fn has_no_repeats(found: [Change]) -> Bool {
  every j in 0..found.size {
    every i in 0..j { found[i].path != found[j].path }
  }
}

pub spec fn is_change(change: Change, from: Listing, to: Listing) -> Bool {
  change.before == from.get(change.path)
    and change.after == to.get(change.path)
    and change.before != change.after
}

// Whether these are the differences between two listings: all of them, and nothing else.
pub spec fn are_changes(found: [Change], from: Listing, to: Listing) -> Bool {
  (every change in found { is_change(change, from, to) })
    and every path: Text { touches(found, path) or from.get(path) == to.get(path) }
}

pub proof fn changes_have_one_end(found: [Change], from: Listing, to: Listing, other: Listing) {
  require are_changes(found, from, to), are_changes(found, from, other)
  claim to == other
}

// Returns the changes that turn one listing into the other, with the removals first.
pub fn changes(from: Listing, to: Listing) -> List<Change> {
  claim are_changes(result, from, to)
  claim has_no_repeats(result)
  claim result.is_empty() == (from == to)

  var found = List<Change>()
  for path, content in from {
    invariant every change in found {
      is_change(change, from, to) and not to.has(change.path) and not _rest.has(change.path)
    }

    invariant every other, _ in from { _rest.has(other) or to.has(other) or touches(found, other) }

    if not to.has(path) { found.push(Change { path, before: content, after: none }) }
  }

  for path, content in to {
    invariant every change in found { is_change(change, from, to) and not _rest.has(change.path) }
    invariant every other: Text {
      _rest.has(other) or from.get(other) == to.get(other) or touches(found, other)
    }

    before = from.get(path)
    if before != content { found.push(Change { path, before, after: content }) }
  }

  found
}

// Puts this content at the path, or with none, leaves no file there.
pub fn set(edit listing: Listing, path: Str, content: Content?) {
  claim every other: Text {
    listing.get(other) == if other == path { content } else { (old listing).get(other) }
  }

  match content {
    some(present) => listing[path] = present
    none => _ = listing.swap_remove(path)
  }
}
