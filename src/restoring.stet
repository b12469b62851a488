// Works out what a folder has once an earlier version's files are put back.
import ./listings { Listing, can_exist }
import ./paths { Layout }

// Without a path, it's all of the folder.
pub data Selection { path: Text?, exact: Bool }

pub fn Selection.covers(self, path: Str) -> Bool {
  top = @path else return true
  path == top or path.starts_with("{top}/")
}

pub type Refusal = nothing_there | in_the_way(path: Text) | too_many_files

pub fn restored(stored: Listing, earlier: Listing, wanted: Selection) -> Listing {
  var files = copy stored, returning = copy earlier
  returning.retain((path, _) => wanted.covers(path))
  if wanted.path is not none and returning.is_empty() { fail Refusal.nothing_there }
  files.retain((path, _) => not (returning.has(path) or (wanted.exact and wanted.covers(path))))

  var layout = Layout(files.keys())
  for path, content in returning {
    if layout.obstacle(path) is some(obstacle) { fail Refusal.in_the_way(obstacle) }
    layout.add(path)
    files[path] = content
  }

  if not listings.is_within_limits(files) { fail Refusal.too_many_files }
  files
}
