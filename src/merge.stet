// Merges a device's files with the stored ones. `agreed` is the listing that both last had, `local`
// is the device's, and `stored` is the server's. At a skipped path, the merge has whatever is
// stored.
//
// `is_merge` and `is_one_way_merge`, in merge_rules.stet, say where each file goes.
part proofs/merge

import ./conflict_names { DeviceName, Namer }
import ./listings { Content, Listing, can_exist }
import ./merge_rules {
  adds_nothing, has_all_and_own_work, has_content, has_followed, has_just_stored, is_beyond_doubt,
  is_merge, is_one_way_merge, is_out_of_reach, is_own_work, is_set_aside, keeps_new_content,
  loses_nothing, must_stay,
}
import ./paths { Layout, clash }
import ./renames { Rename }
import ./skips { Skip }

pub data Merged {
  files: Listing,
  copies: Map<Text, Text>,  // The new path of each of the device's files that has to move aside.
}

// Whether the device can make all of the conflict copies, in any order.
pub spec fn copies_fit(copies: Map<Text, Text>, local: Listing) -> Bool {
  every from: Text {
    if copies.get(from) is some(to) {
      (every other: Text { not (local.has(other) and clash(to, other)) }) and every other: Text {
        if copies.get(other) is some(other_to) and clash(to, other_to) { other == from }
      }
    }
  }
}

pub spec fn copies_avoid(copies: Map<Text, Text>, skip: Skip) -> Bool {
  every from, to in copies { not skip.has(from) and not skip.has(to) }
}

// Whether every file at a path that neither side had is a conflict copy. A file has one at most.
spec fn adds_only_copies(merged: Merged, local: Listing, stored: Listing) -> Bool {
  every path, _ in merged.files {
    local.has(path) or stored.has(path) or any from: Text { merged.copies.get(from) == path }
  }
}

// Whether the device can be given every merged file that isn't stored already.
pub spec fn adds_within_reach(files: Listing, local: Listing, stored: Listing, skip: Skip) -> Bool {
  every path, content in files {
    stored.get(path) == content or not is_out_of_reach(local, skip, path)
  }
}

// Whether these are the stored files, and any others that the device has and doesn't skip.
pub spec fn is_unchanged(files: Listing, local: Listing, stored: Listing, skip: Skip) -> Bool {
  every path: Text {
    files.get(path)
      == if skip.has(path) or stored.has(path) { stored.get(path) } else { local.get(path) }
  }
}

pub fn both_ways(
  agreed: Listing,
  local: Listing,
  stored: Listing,
  skip: Skip,
  device: DeviceName,
) -> Merged {
  claim if can_exist(local) and can_exist(stored) {
    is_merge(result.files, agreed, local, stored, skip)
      and can_exist(result.files)
      and copies_fit(result.copies, local)
      and adds_within_reach(result.files, local, stored, skip)
  }

  // `is_merge` says more. But this doesn't use its terms, so a slip in those can't hide lost work,
  // and it also holds of listings that no disk could have.
  claim keeps_new_content(result.files, agreed, local, skip)
    and keeps_new_content(result.files, agreed, stored, skip)

  claim adds_only_copies(result, local, stored)
  claim copies_avoid(result.copies, skip)
  claim if has_just_stored(agreed, local, stored, skip) {
    result.files == stored and result.copies.is_empty()
  }

  var base = copy agreed, ours = copy local, theirs = copy stored
  follow_renames(edit base, ours, edit theirs, skip)
  spec midway = base
  follow_renames(edit base, theirs, edit ours, skip)
  (kept, work) = (survivors(base, ours, theirs, skip), own_work(base, ours, theirs, skip))
  spec staying = kept
  merged = combine(kept, work, local, stored, skip, device)
  proof stages_keep_content(
    agreed, local, stored, skip, midway, base, ours, theirs, staying, work, merged,
  )

  prove if can_exist(local) and can_exist(stored) {
    is_merge(merged.files, agreed, local, stored, skip)
  } by {
    stages_merge(agreed, local, stored, skip, midway, base, ours, theirs, staying, work, merged)
  }

  merged
}

// For a read-only device, which gets every stored file. Its own work stays with it.
pub fn one_way(
  agreed: Listing,
  local: Listing,
  stored: Listing,
  skip: Skip,
  device: DeviceName,
) -> Merged {
  claim if can_exist(local) and can_exist(stored) {
    is_one_way_merge(result.files, agreed, local, stored, skip)
      and can_exist(result.files)
      and copies_fit(result.copies, local)
      and adds_within_reach(result.files, local, stored, skip)
  }

  // Like `keeps_new_content` above, these two hold whatever the listings, and have no exceptions.
  claim every path, content in stored { result.files.get(path) == content }
  claim every path, content in local {
    if agreed.get(path) != content and not skip.has(path) { has_content(result.files, content) }
  }

  claim adds_only_copies(result, local, stored)
  claim copies_avoid(result.copies, skip)
  claim if can_exist(local) and has_all_and_own_work(agreed, local, stored, skip) {
    result.copies.is_empty() and is_unchanged(result.files, local, stored, skip)
  }

  work = own_work(agreed, local, stored, skip)
  merged = combine(stored, work, local, stored, skip, device)
  prove if can_exist(local) and can_exist(stored) {
    every from: Text {
      if merged.copies.get(from) is some(to) {
        not skip.has(from) and is_set_aside(merged.files, agreed, local, stored, from, to)
      }
    }
  }

  prove if can_exist(local) and has_all_and_own_work(agreed, local, stored, skip) {
    every path: Text { not merged.copies.has(path) }
  }

  merged
}

// Where one side renamed a file and the other edited it, moves the edit to the new name. The rest
// of the merge then sees just an edit there. Skipped paths take no part, but can still put a rename
// in doubt.
fn follow_renames(edit base: Listing, renamer: Listing, edit editor: Listing, skip: Skip) {
  claim only_follows(old base, renamer, old editor, skip, base, editor)
  claim if can_exist(renamer) and can_exist(old editor) { can_exist(editor) }

  spec is_idle = has_just_stored(old base, renamer, old editor, skip)
    or has_just_stored(old base, old editor, renamer, skip)
  claim if is_idle { identical(editor, old editor) and identical(base, old base) }

  layout = Layout(editor.keys())
  prove if can_exist(editor) { layout.can_exist() }
  certain = renames.certain(listings.changes(base, renamer))
  prove every rename in certain { is_beyond_doubt(base, renamer, rename.from, rename.to) }
  for rename in certain {
    invariant every path: Text {
      if editor.has(path) { layout.paths.has(path) or renamer.has(path) }
    }

    invariant only_follows(old base, renamer, old editor, skip, base, editor)

    edited = editor.get(rename.from) else continue
    if skip.covers(rename.from) or skip.covers(rename.to) { continue }
    if edited != rename.content and layout.is_free(rename.to) {
      // The layout lacks the paths that earlier edits moved to, but the renamer has those too.
      prove if can_exist(renamer) and can_exist(old editor) {
        every path: Text {
          if editor.has(path) and clash(rename.to, path) { path == rename.to }
        }
      }

      follow(edit base, renamer, edit editor, rename, edited)
    }
  }
}

fn follow(
  edit base: Listing,
  renamer: Listing,
  edit editor: Listing,
  rename: Rename,
  edited: Content,
) {
  require base.get(rename.from) == rename.content and not base.has(rename.to)
  require renamer.get(rename.to) == rename.content and not renamer.has(rename.from)
  require editor.get(rename.from) == edited and not editor.has(rename.to)
  claim has_moved(old base, base, rename, rename.content)
  claim has_moved(old editor, editor, rename, edited)

  _ = base.swap_remove(rename.from)
  _ = editor.swap_remove(rename.from)
  base[rename.to] = rename.content
  editor[rename.to] = edited
}

// The stored files that stay. One goes only if the device replaced or deleted that very version.
fn survivors(agreed: Listing, local: Listing, stored: Listing, skip: Skip) -> Listing {
  claim are_survivors(result, agreed, local, stored, skip)

  var found = copy stored
  found.retain(
    (path, content) => agreed.get(path) != content
      or local.get(path) == content
      or skip.covers(path)
  )
  found
}

// The files that the device has added or edited, apart from those that are skipped or stored
// already.
pub fn own_work(agreed: Listing, local: Listing, stored: Listing, skip: Skip) -> Listing {
  claim is_all_work(result, agreed, local, stored, skip)

  var found = copy local
  found.retain(
    (path, content) => agreed.get(path) != content
      and stored.get(path) != content
      and not skip.covers(path)
  )
  found
}

// Adds the device's work to the stored files that stay. Those keep their paths, since other devices
// already know them there, so it's the device's file that moves when two clash.
fn combine(
  take kept: Listing,
  work: Listing,
  local: Listing,
  stored: Listing,
  skip: Skip,
  device: DeviceName,
) -> Merged {
  claim is_combined(result, old kept, work)
  claim every from, to in result.copies { work.has(from) and not skip.has(to) }
  claim if work.is_empty() { result.files == old kept and result.copies.is_empty() }
  claim if can_exist(old kept) { can_exist(result.files) }
  claim if can_exist(old kept) and can_exist(local) { copies_fit(result.copies, local) }

  (layout, on_device) = (Layout(kept.keys()), Layout(local.keys()))
  prove if can_exist(local) { on_device.can_exist() }
  var names = Namer(device, [on_device, Layout(stored.keys()), skip.entries])
  var files = kept, in_use = copy layout, copies = Map<Text, Text>()
  for path, content in work {
    invariant every other: Text { in_use.paths.has(other) == files.has(other) }
    invariant every other: Text {
      if (old kept).has(other) { files.get(other) == (old kept).get(other) }
    }

    invariant every other: Text {
      if work.has(other) and not _rest.has(other) {
        is_placed(files, copies, old kept, work, other)
      } else {
        not copies.has(other)
      }
    }

    invariant if can_exist(old kept) { can_exist(files) }
    invariant every other: Text {
      if files.has(other) { has_a_source(files, copies, old kept, work, other) }
    }

    invariant are_copies(copies, files, on_device)

    var target = copy path
    if layout.obstacle(path) is some(obstacle) {
      target = names.path_for(path, obstacle)
      if not on_device.is_free(target) { panic("a conflict copy's path is in use on the device") }
      if skip.covers(target) { panic("a conflict copy's path is skipped") }
      copies[path] = target
    }

    if not in_use.is_free(target) { panic("a merge chose a path that's in use") }
    in_use.add(target)
    files[target] = content
  }

  Merged { files, copies }
}
