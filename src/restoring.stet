// Works out what a folder has once an earlier version's files are put back.
import ./listings { Content, Listing, can_exist, fits_limits }
import ./paths { Layout }

// Without a path, it's all of the folder.
pub data Selection { path: Text?, exact: Bool }

pub fn Selection.covers(self, path: Str) -> Bool {
  claim result == @includes(path)

  top = @path else return true
  path == top or path.starts_with("{top}/")
}

pub spec fn Selection.includes(self, path: Str) -> Bool {
  top = @path else return true
  path == top or (top.bytes + ['/']).is_prefix_of(path.bytes)
}

// What a restore has to leave at a path.
pub spec fn Selection.leaves(self, path: Str, stored: Listing, earlier: Listing) -> Content? {
  if @includes(path) and (@exact or earlier.has(path)) {
    earlier.get(path)
  } else {
    stored.get(path)
  }
}

pub type Refusal = nothing_there | in_the_way(path: Text) | too_many_files

pub fn restored(stored: Listing, earlier: Listing, wanted: Selection) -> Listing {
  claim if succeeds {
    every path: Text { result.get(path) == wanted.leaves(path, stored, earlier) }
  }

  // The proofs of a plan need this of the stored files.
  claim if succeeds and can_exist(stored) { can_exist(result) }
  claim if succeeds { fits_limits(result) }

  // So nothing that a restore has put in the folder can be in the way of undoing it.
  claim if wanted.exact and wanted.path is none and can_exist(earlier) and fits_limits(earlier) {
    succeeds and result == earlier
  }

  var files = copy stored, returning = copy earlier
  returning.retain((path, _) => wanted.covers(path))
  if wanted.path is not none and returning.is_empty() { fail Refusal.nothing_there }
  files.retain((path, _) => not (returning.has(path) or (wanted.exact and wanted.covers(path))))

  spec staying = files
  var layout = Layout(files.keys())
  for path, content in returning {
    invariant every other: Text { layout.paths.has(other) == files.has(other) }
    invariant if can_exist(stored) or staying.is_empty() { layout.can_exist() }
    invariant every other: Text {
      files.get(other)
        == if returning.has(other) and not _rest.has(other) {
          returning.get(other)
        } else {
          staying.get(other)
        }
    }

    if layout.obstacle(path) is some(obstacle) { fail Refusal.in_the_way(obstacle) }
    layout.add(path)
    files[path] = content
  }

  prove if wanted.exact and wanted.path is none { files == earlier }
  if not listings.is_within_limits(files) { fail Refusal.too_many_files }
  files
}
