// What each stage of a merge does, and why the stages together keep merge_rules.
part of merge

spec fn has_moved(before: Listing, after: Listing, rename: Rename, content: Content) -> Bool {
  not after.has(rename.from) and after.get(rename.to) == content and every path: Text {
    path == rename.from or path == rename.to or after.get(path) == before.get(path)
  }
}

// Each path is as it was, or is one end of a rename that an edit has followed.
spec fn only_follows(
  base: Listing,
  renamer: Listing,
  editor: Listing,
  skip: Skip,
  new_base: Listing,
  new_editor: Listing,
) -> Bool {
  opaque
  every path: Text {
    follows_at(base, renamer, editor, skip, new_base, new_editor, path)
  }
}

spec fn follows_at(
  base: Listing,
  renamer: Listing,
  editor: Listing,
  skip: Skip,
  new_base: Listing,
  new_editor: Listing,
  path: Str,
) -> Bool {
  is_unchanged = new_base.get(path) == base.get(path) and new_editor.get(path) == editor.get(path)
  has_left = not new_base.has(path) and not new_editor.has(path) and any to: Text {
    has_followed(new_editor, base, renamer, editor, path, to)
      and new_base.get(to) == renamer.get(to)
      and not skip.has(to)
  }

  has_arrived = new_base.get(path) == renamer.get(path) and any from: Text {
    has_followed(new_editor, base, renamer, editor, from, path) and not skip.has(from)
  }

  is_unchanged or (not skip.has(path) and (has_left or has_arrived))
}

// Whether the device's file is in place, or has been copied out of a kept file's way.
spec fn is_placed(
  files: Listing,
  copies: Map<Text, Text>,
  kept: Listing,
  work: Listing,
  path: Str,
) -> Bool {
  match copies.get(path) {
    some(to) => files.get(to) == work.get(path)
      and any other: Text { kept.has(other) and clash(path, other) }
    none => files.get(path) == work.get(path)
  }
}

spec fn has_a_source(
  files: Listing,
  copies: Map<Text, Text>,
  kept: Listing,
  work: Listing,
  path: Str,
) -> Bool {
  kept.has(path)
    or files.get(path) == work.get(path)
    or any from: Text { work.has(from) and copies.get(from) == path }
}

spec fn is_combined(merged: Merged, kept: Listing, work: Listing) -> Bool {
  opaque
  every path: Text {
    (if kept.has(path) { merged.files.get(path) == kept.get(path) })
      and (if work.has(path) { is_placed(merged.files, merged.copies, kept, work, path) })
      and if merged.files.has(path) { has_a_source(merged.files, merged.copies, kept, work, path) }
  }
}

spec fn are_copies(copies: Map<Text, Text>, files: Listing, on_device: Layout) -> Bool {
  every from: Text {
    if copies.get(from) is some(to) {
      files.has(to)
        and (every other: Text {
          if copies.get(other) == to { other == from }
        })
        and if on_device.can_exist() {
          every other: Text { not (on_device.paths.has(other) and clash(to, other)) }
        }
    }
  }
}

spec fn are_survivors(
  kept: Listing,
  agreed: Listing,
  local: Listing,
  stored: Listing,
  skip: Skip,
) -> Bool {
  every path: Text {
    kept.get(path)
      == if skip.has(path) or must_stay(agreed, stored, local, path) {
        stored.get(path)
      } else {
        none
      }
  }
}

spec fn is_all_work(
  work: Listing,
  agreed: Listing,
  local: Listing,
  stored: Listing,
  skip: Skip,
) -> Bool {
  every path: Text {
    work.get(path)
      == if is_own_work(agreed, local, stored, path) and not skip.has(path) {
        local.get(path)
      } else {
        none
      }
  }
}

// `midway` is the base between the two passes over renames.
proof fn stages_merge(
  agreed: Listing,
  local: Listing,
  stored: Listing,
  skip: Skip,
  midway: Listing,
  base: Listing,
  ours: Listing,
  theirs: Listing,
  kept: Listing,
  work: Listing,
  merged: Merged,
) {
  require only_follows(agreed, local, stored, skip, midway, theirs)
  require only_follows(midway, theirs, local, skip, base, ours)
  require are_survivors(kept, base, ours, theirs, skip), is_all_work(work, base, ours, theirs, skip)
  require is_combined(merged, kept, work),
    can_exist(local),
    can_exist(theirs),
    copies_fit(merged.copies, local)
  require every _, to in merged.copies { not skip.has(to) }
  claim is_merge(merged.files, agreed, local, stored, skip)

  files = merged.files
  prove every path: Text {
    if must_stay(base, theirs, ours, path) { files.get(path) == theirs.get(path) }
  }

  // An edit that followed a stored rename takes a stored file's place, so nothing is in its way.
  prove every path: Text {
    if work.has(path) and theirs.has(path) and not kept.has(path) {
      not merged.copies.has(path) and files.get(path) == ours.get(path)
    }
  }

  // The two passes touch different paths.
  prove every from: Text {
    every to: Text {
      if has_followed(ours, midway, theirs, local, from, to) {
        has_followed(ours, agreed, stored, local, from, to)
      }
    }
  }

  prove every from: Text {
    every to: Text {
      if has_followed(theirs, agreed, local, stored, from, to) and midway.get(to) == local.get(to) {
        has_followed(files, agreed, local, stored, from, to)
      }
    }
  }

  prove every from: Text {
    every to: Text {
      if has_followed(ours, midway, theirs, local, from, to) and base.get(to) == theirs.get(to) {
        has_followed(files, agreed, stored, local, from, to)
      }
    }
  }

  prove every from: Text {
    if work.has(from) and merged.copies.get(from) is some(to) {
      is_set_aside(files, agreed, local, stored, from, to)
    }
  }
}

proof fn stages_keep_content(
  agreed: Listing,
  local: Listing,
  stored: Listing,
  skip: Skip,
  midway: Listing,
  base: Listing,
  ours: Listing,
  theirs: Listing,
  kept: Listing,
  work: Listing,
  merged: Merged,
) {
  require only_follows(agreed, local, stored, skip, midway, theirs)
  require only_follows(midway, theirs, local, skip, base, ours)
  require are_survivors(kept, base, ours, theirs, skip), is_all_work(work, base, ours, theirs, skip)
  require is_combined(merged, kept, work)
  claim keeps_new_content(merged.files, agreed, local, skip)
  claim keeps_new_content(merged.files, agreed, stored, skip)

  following_keeps_content(merged.files, midway, theirs, local, skip, base, ours)
  following_keeps_content(merged.files, agreed, local, stored, skip, midway, theirs)
}

// What was new on either side before a pass over renames is still new after it.
proof fn following_keeps_content(
  files: Listing,
  base: Listing,
  renamer: Listing,
  editor: Listing,
  skip: Skip,
  new_base: Listing,
  new_editor: Listing,
) {
  require only_follows(base, renamer, editor, skip, new_base, new_editor)
  require keeps_new_content(files, new_base, renamer, skip)
  require keeps_new_content(files, new_base, new_editor, skip)
  claim keeps_new_content(files, base, renamer, skip)
  claim keeps_new_content(files, base, editor, skip)
}
