// The paths of files inside a synced folder.
import sorted { SortedMap }

pub const max_path_bytes = 1024
pub const max_name_bytes = 255

// A path has one spelling, and can't lead out of the folder of a device that's told to write it.
pub type FilePath = Text
  where is_path(it), "must be a relative path of up to 1024 bytes, with / between valid names"

pub fn is_path(text: Str) -> Bool {
  text.size <= max_path_bytes and text.split('/').all(name => is_name(name))
}

// Whether this can be the name of one file or folder. A backslash is a separator on Windows.
pub fn is_name(name: Str) -> Bool {
  1 <= name.size <= max_name_bytes
    and name != "."
    and name != ".."
    and name.bytes.all(byte => byte >= ' ' and byte != '/' and byte != '\\')
}

// Splits "a/b/c" into "a/" and "c".
pub fn split_name(path: Str) -> (Str, Str) {
  slash = path.find_last('/') else return ("", path)
  (path[..slash + 1], path[slash + 1..])
}

// The paths of files that can all exist at once, since none is a folder of another.
//
// Each is kept with a slash at its end. Two paths then clash just if one key starts with the other,
// and only a key's two neighbors in sorted order have to be looked at, however deep it is.
pub type Layout { keys: SortedMap<Text, ()> = SortedMap.new() }

// Returns the start of `path` that keeps a file from being put there. That's a folder of it which
// is a file here, or all of it if there's already a file or a folder at that path.
pub fn Layout.obstacle(self, path: Str) -> Text? {
  key = "{path}/"
  if @keys.iter().less_than(key).descending().first() is some(previous)
      and key.starts_with(previous.key) {
    return previous.key.trim_suffix("/")
  }

  if @keys.iter().at_least(key).first() is some(next) and next.key.starts_with(key) { return path }

  none
}

pub fn Layout.is_free(self, path: Str) -> Bool { @obstacle(path) is none }

// The path has to be free.
pub fn Layout.add(edit self, path: Str) { _ = @keys.put("{path}/", ()) }

pub fn Layout.remove(edit self, path: Str) { _ = @keys.remove("{path}/") }

pub fn Layout.new(paths: [Text]) -> Layout {
  var layout = Layout {}
  for path in paths { layout.add(path) }
  layout
}
