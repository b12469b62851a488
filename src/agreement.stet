// Works out a device's last agreed listing when its previous sync may have been cut off.
import ./listings { Change, Listing }

// `unfinished` is what the device was to receive after its last commit, if it didn't say that it
// had. Without this, a file that it did download would look like an edit of its own.
pub fn catch_up(
  recorded: Listing,
  unfinished: [Change],
  local: Listing,
  stored: Listing,
) -> Listing {
  var agreed = copy recorded
  for change in unfinished {
    // A file may be missing because the device stopped between moving it and filling its place,
    // and that mustn't be taken for a deletion.
    found = local.get(change.path)
    if found == change.after or found is none { listings.set(edit agreed, change.path, found) }
  }

  // Wherever the two sides are the same, they agree, however that came about.
  agreed.retain((path, _) => local.has(path) or stored.has(path))
  for path, content in local {
    if stored.get(path) == content { agreed[path] = content }
  }

  agreed
}
