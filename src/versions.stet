// A folder as it was. That's its stored files, apart from what later commits replaced.
import server/attachments
import ./listings { Content, Entry, Listing }
import ./state { State }

// The version has to be one that's offered.
pub fn file_at(state: State, folder: Str, version: Int, path: Str) -> Content? {
  later = state.history.replaced.all().under((folder, path)).after((folder, path, version))
  if later.limit(1).values().first() is some(next) { return next.content }
  state.content_at(folder, path)
}

pub fn listing_at(state: State, folder: Str, version: Int) -> Listing {
  var listing = state.stored_listing(folder)
  touched = state.history.replaced.all_by(it => it.commit).under(folder).after((folder, version))
  for path in Set.of(touched.map(row => copy row.key().1)) {
    listings.set(edit listing, path, file_at(state, folder, version, path))
  }

  listing
}

// The version's first `limit` files whose paths sort after `after`.
pub fn files_after(state: State, folder: Str, version: Int, after: Str, limit: Int) -> List<Entry> {
  var found = List<Entry>(), path = Text(after)
  while found.size < limit {
    path = next_path(state, folder, path) else break
    if file_at(state, folder, version, path) is some(content) { found.push(Entry(path, content)) }
  }

  found
}

// The next path that any offered version may have.
fn next_path(state: State, folder: Str, after: Str) -> Text? {
  stored = state.files.all().under(folder).after((folder, after)).limit(1).keys()
  replaced = state.history.replaced.all().under(folder).after((folder, after)).limit(1).keys()
  (stored.map(key => copy key.1) + replaced.map(key => copy key.1)).min()
}

// The bytes that have this checksum, if any offered version has them.
pub fn offered_bytes(state: State, folder: Str, sha256: Str) -> attachments.File? {
  if state.stored_bytes(folder, sha256) is some(bytes) { return bytes }
  kept = try state.history.kept.get((folder, sha256))
  if kept.version > state.oldest(folder) { kept.bytes } else { none }
}
