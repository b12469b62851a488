// The paths of files inside a synced folder.
part proofs/paths

import sorted { SortedMap }

pub const max_path_bytes = 1024
pub const max_name_bytes = 255

// A path has one spelling, and on Unix it can't lead out of the folder of a device that's told to
// write it. On Windows, one such as `C:/a` can, so README.md has devices check for those.
pub type FilePath = Text
  where is_path(it), "must be a relative path of up to 1024 bytes, with / between valid names"

pub fn is_path(text: Str) -> Bool {
  text.size <= max_path_bytes and text.split('/').all(name => is_name(name))
}

// Whether this can be the name of one file or folder. A backslash is a separator on Windows.
pub fn is_name(name: Str) -> Bool {
  1 <= name.size <= max_name_bytes
    and name != "."
    and name != ".."
    and name.bytes.all(byte => byte >= ' ' and byte != '/' and byte != '\\')
}

// Splits "a/b/c" into "a/" and "c".
pub fn split_name(path: Str) -> (Str, Str) {
  slash = path.find_last('/') else return ("", path)
  (path[..slash + 1], path[slash + 1..])
}

// Whether one disk can't have both files, since they have the same path or one is the other's
// folder.
pub spec fn clash(a: Str, b: Str) -> Bool {
  key_of(a).is_prefix_of(key_of(b)) or key_of(b).is_prefix_of(key_of(a))
}

spec fn key_of(path: Str) -> [u8] { path.bytes + ['/'] }

// The paths of files that can all exist at once, since none is a folder of another.
//
// Each is kept with a slash at its end. Two paths then clash just if one key starts with the other,
// and only a key's two neighbors in sorted order have to be looked at, however deep it is.
pub type Layout {
  keys: SortedMap<Text, ()> = SortedMap.new(),
  pub readonly paths: ProofOnly<SpecSet<Text>> = proof_only(SpecSet<Text>()),
}
  claim @keys.is_valid()
  claim every key: Text {
    @keys.has(key) == any path: Text { @paths.has(path) and key == key_of(path) }
  }
  claim every path: Text {
    if @paths.has(path) {
      any key: Text { key == key_of(path) and @keys.has(key) }
    }
  }

pub spec fn Layout.can_exist(self) -> Bool {
  every a: Text {
    every b: Text {
      if @paths.has(a) and @paths.has(b) and clash(a, b) { a == b }
    }
  }
}

// Returns the start of `path` that keeps a file from being put there. That's a folder of it which
// is a file here, or all of it if there's already a file or a folder at that path.
pub fn Layout.obstacle(self, path: Str) -> Text? {
  claim if @paths.has(path) { result is not none }
  claim if result is not none {
    any other: Text { @paths.has(other) and clash(path, other) }
  }

  claim if @can_exist() and result is none {
    every other: Text { not (@paths.has(other) and clash(path, other)) }
  }

  if @keys.is_empty() { return none }
  key = "{path}/"

  // A key that sorts between two others starts with whatever they both start with.
  proof prefixes_sort_together()
  if key_before(@keys, key) is some(previous) and key.starts_with(previous) {
    return previous.trim_suffix("/")
  }

  if key_from(@keys, key) is some(next) and next.starts_with(key) { return path }

  none
}

fn key_before(keys: SortedMap<Text, ()>, key: Text) -> Str? {
  proved require keys.is_valid()
  claim if result is some(found) { keys.has(found) and found < key }
  claim every other: Text {
    if keys.has(other) and other < key { result is some(found) and other <= found }
  }

  entry = try keys.iter().less_than(key).descending().first()
  entry.key
}

fn key_from(keys: SortedMap<Text, ()>, key: Text) -> Str? {
  proved require keys.is_valid()
  claim if result is some(found) { keys.has(found) and found >= key }
  claim every other: Text {
    if keys.has(other) and other >= key { result is some(found) and found <= other }
  }

  entry = try keys.iter().at_least(key).first()
  entry.key
}

pub fn Layout.is_free(self, path: Str) -> Bool { @obstacle(path) is none }

// The path has to be free.
pub fn Layout.add(edit self, path: Str) {
  claim every other: Text {
    @paths.has(other) == (other == path or (old @paths).has(other))
  }

  _ = @keys.put("{path}/", ())
  @paths = proof_only(@paths.with_key(path))
}

pub fn Layout.remove(edit self, path: Str) {
  claim every other: Text {
    @paths.has(other) == (other != path and (old @paths).has(other))
  }

  _ = @keys.remove("{path}/")
  @paths = proof_only(@paths.without(path))
}

pub fn Layout.new(paths: [Text]) -> Layout {
  claim every path: Text { result.paths.has(path) == paths.has(path) }

  var layout = Layout {}
  for path in paths { layout.add(path) }

  layout
}
