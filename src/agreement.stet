// Works out a device's last agreed listing when its previous sync may have been cut off.
import ./listings { Change, Listing }
import ./renames

// `unfinished` is what the device was to receive after its last commit, if it didn't say that it
// had. Without this, a file that it did download would look like an edit of its own.
pub fn catch_up(
  recorded: Listing,
  unfinished: [Change],
  local: Listing,
  stored: Listing,
) -> Listing {
  var agreed = copy recorded
  unmoved = yet_to_move(unfinished, local, stored)
  for Change { path, before, after } in unfinished {
    found = local.get(path)
    if found == before or found == after {
      listings.set(edit agreed, path, found)
    } else if not unmoved.has(path) {
      // There's no telling which of the two versions was edited, and a file may be missing because
      // the device stopped between moving it and filling its place. With nothing agreed, neither
      // can cost us a stored file.
      listings.set(edit agreed, path, none)
    }
  }

  // Wherever the two sides are the same, they agree, however that came about.
  agreed.retain((path, _) => local.has(path) or stored.has(path))
  for path, content in local {
    if stored.get(path) == content { agreed[path] = content }
  }

  agreed
}

// The files that the device was to rename, and hasn't. An edit to one still follows its rename.
fn yet_to_move(unfinished: [Change], local: Listing, stored: Listing) -> Set<Text> {
  var moves = renames.certain(unfinished)
  moves.retain(move => not local.has(move.to) and not stored.has(move.from))
  Set.of(moves.map(move => move.from))
}
