// Merges a device's files with the stored ones. `agreed` is the listing that both last had, `local`
// is the device's, and `stored` is the server's.
import ./conflict_names { DeviceName, Namer }
import ./listings { Content, Listing }
import ./paths { Layout }
import ./renames { Rename }

pub data Merged {
  files: Listing,
  copies: Map<Text, Text>,  // The new path of each of the device's files that has to move aside.
}

spec fn holds(listing: Listing, content: Content) -> Bool {
  any _, other in listing { other == content }
}

// Whether a file has been edited since `agreed`, or is new. Old content at a new path doesn't
// count, since that may be a rename, which the other side's edit then replaces.
spec fn is_work(agreed: Listing, path: Str, content: Content) -> Bool {
  if agreed.has(path) { agreed.get(path) != content } else { not holds(agreed, content) }
}

spec fn has_work(agreed: Listing, side: Listing, content: Content) -> Bool {
  any path, other in side { other == content and is_work(agreed, path, content) }
}

pub fn both_ways(agreed: Listing, local: Listing, stored: Listing, device: DeviceName) -> Merged {
  // Neither side's work is lost, whatever the other side edited, renamed or deleted.
  claim every content: Content {
    if has_work(agreed, local, content) or has_work(agreed, stored, content) {
      holds(result.files, content)
    }
  }

  var base = copy agreed, ours = copy local, theirs = copy stored
  follow_renames(edit base, ours, edit theirs)
  follow_renames(edit base, theirs, edit ours)
  namer = Namer(device, [Layout(local.keys()), Layout(stored.keys())])
  combine(survivors(base, ours, theirs), own_work(base, ours, theirs), namer)
}

// For a read-only device, which gets every stored file. Its own work stays with it.
pub fn one_way(agreed: Listing, local: Listing, stored: Listing, device: DeviceName) -> Merged {
  claim every path, content in stored { result.files.get(path) == content }
  claim every path, content in local {
    if agreed.get(path) != content { holds(result.files, content) }
  }

  namer = Namer(device, [Layout(local.keys()), Layout(stored.keys())])
  combine(stored, own_work(agreed, local, stored), namer)
}

// Where one side renamed a file and the other edited it, moves the edit to the new name. The rest
// of the merge then sees just an edit there.
fn follow_renames(edit base: Listing, renamer: Listing, edit editor: Listing) {
  claim every content: Content {
    if has_work(old base, renamer, content) { has_work(base, renamer, content) }
  }

  claim every content: Content {
    if has_work(old base, old editor, content) { has_work(base, editor, content) }
  }

  layout = Layout(editor.keys())
  for rename in renames.certain(listings.changes(base, renamer)) {
    edited = editor.get(rename.from) else continue
    if edited != rename.content and layout.is_free(rename.to) {
      follow(edit base, renamer, edit editor, rename, edited)
    }
  }
}

fn follow(
  edit base: Listing,
  renamer: Listing,
  edit editor: Listing,
  rename: Rename,
  edited: Content,
) {
  require base.get(rename.from) == rename.content and not base.has(rename.to)
  require renamer.get(rename.to) == rename.content and not renamer.has(rename.from)
  require editor.get(rename.from) == edited and not editor.has(rename.to)
  claim every content: Content {
    if has_work(old base, renamer, content) { has_work(base, renamer, content) }
  }

  claim every content: Content {
    if has_work(old base, old editor, content) { has_work(base, editor, content) }
  }

  _ = base.swap_remove(rename.from)
  _ = editor.swap_remove(rename.from)
  base[rename.to] = rename.content
  editor[rename.to] = edited
}

// The stored files that stay. One goes only if the device replaced or deleted that very version.
fn survivors(agreed: Listing, local: Listing, stored: Listing) -> Listing {
  var found = copy stored
  found.retain((path, content) => agreed.get(path) != content or local.get(path) == content)
  found
}

// The files that the device has added or edited, apart from those that are stored already.
pub fn own_work(agreed: Listing, local: Listing, stored: Listing) -> Listing {
  var found = copy local
  found.retain((path, content) => agreed.get(path) != content and stored.get(path) != content)
  found
}

// Adds the device's work to the stored files that stay. Those keep their paths, since other devices
// already know them there, so it's the device's file that moves when two clash.
fn combine(take kept: Listing, work: Listing, take namer: Namer) -> Merged {
  claim every path, content in old kept { result.files.get(path) == content }
  claim every _, content in work { holds(result.files, content) }

  layout = Layout(kept.keys())
  var files = kept, copies = Map<Text, Text>(), names = namer
  for path, content in work {
    var target = copy path
    if layout.obstacle(path) is some(obstacle) {
      target = names.path_for(path, obstacle)
      copies[path] = target
    }

    if files.has(target) { panic("a merge chose a path that's in use") }
    files[target] = content
  }

  Merged { files, copies }
}
