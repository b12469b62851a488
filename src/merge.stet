// Merges a device's files with the stored ones. `agreed` is the listing that both last had, `local`
// is the device's, and `stored` is the server's.
import ./conflict_names { DeviceName, Namer }
import ./listings { Listing }
import ./paths { Layout }
import ./renames

pub data Merged {
  files: Listing,
  copies: Map<Text, Text>,  // The new path of each of the device's files that has to move aside.
}

pub fn both_ways(agreed: Listing, local: Listing, stored: Listing, device: DeviceName) -> Merged {
  var base = copy agreed, ours = copy local, theirs = copy stored
  follow_renames(edit base, ours, edit theirs)
  follow_renames(edit base, theirs, edit ours)
  namer = Namer(device, [Layout(local.keys()), Layout(stored.keys())])
  combine(survivors(base, ours, theirs), own_work(base, ours, theirs), namer)
}

// For a read-only device, which gets every stored file. Its own work stays with it.
pub fn one_way(agreed: Listing, local: Listing, stored: Listing, device: DeviceName) -> Merged {
  namer = Namer(device, [Layout(local.keys()), Layout(stored.keys())])
  combine(stored, own_work(agreed, local, stored), namer)
}

// Where one side renamed a file and the other edited it, moves the edit to the new name. The rest
// of the merge then sees just an edit there.
fn follow_renames(edit base: Listing, renamer: Listing, edit editor: Listing) {
  layout = Layout(editor.keys())
  for rename in renames.certain(listings.changes(base, renamer)) {
    edited = editor.get(rename.from) else continue
    if edited == rename.content or not layout.is_free(rename.to) { continue }
    listings.set(edit base, rename.from, none)
    listings.set(edit editor, rename.from, none)
    base[rename.to] = rename.content
    editor[rename.to] = edited
  }
}

// The stored files that stay. One goes only if the device replaced or deleted that very version.
fn survivors(agreed: Listing, local: Listing, stored: Listing) -> Listing {
  var found = copy stored
  found.retain((path, content) => agreed.get(path) != content or local.get(path) == content)
  found
}

// The files that the device has added or edited, apart from those that are stored already.
pub fn own_work(agreed: Listing, local: Listing, stored: Listing) -> Listing {
  var found = copy local
  found.retain((path, content) => agreed.get(path) != content and stored.get(path) != content)
  found
}

// Adds the device's work to the stored files that stay. Those keep their paths, since other devices
// already know them there, so it's the device's file that moves when two clash.
fn combine(take kept: Listing, work: Listing, take namer: Namer) -> Merged {
  layout = Layout(kept.keys())
  var files = kept, copies = Map<Text, Text>(), names = namer
  for path, content in work {
    var target = copy path
    if layout.obstacle(path) is some(obstacle) {
      target = names.path_for(path, obstacle)
      copies[path] = target
    }

    if files.has(target) { panic("a merge chose a path that's in use") }
    files[target] = content
  }

  Merged { files, copies }
}
