// What a merge has to do with each file, in the words of SPEC.md and NOTES.md. Only claims use
// these, and they share no code with the merge.
import ./listings { Content, Listing }
import ./paths { clash }
import ./skips { Skip }

// Whether `files` is a right outcome for a read-write device.
pub spec fn is_merge(
  files: Listing,
  agreed: Listing,
  local: Listing,
  stored: Listing,
  skip: Skip,
) -> Bool {
  opaque
  every path: Text {
    if skip.has(path) {
      files.get(path) == stored.get(path)
    } else {
      loses_nothing(files, agreed, local, stored, path)
        and adds_nothing(files, agreed, local, stored, skip, path)
    }
  }
}

// A file has to stay unless it's unchanged on this side, and the other deleted or replaced it.
pub spec fn must_stay(agreed: Listing, side: Listing, other: Listing, path: Str) -> Bool {
  side.has(path) and (side.get(path) != agreed.get(path) or side.get(path) == other.get(path))
}

pub spec fn loses_nothing(
  files: Listing,
  agreed: Listing,
  local: Listing,
  stored: Listing,
  path: Str,
) -> Bool {
  (if must_stay(agreed, stored, local, path) { is_kept(files, agreed, stored, local, path) })
    and if must_stay(agreed, local, stored, path) {
      is_kept(files, agreed, local, stored, path)
        or any to: Text { is_set_aside(files, agreed, local, stored, path, to) }
    }
}

// So a deleted or replaced version doesn't come back, and a skipped file doesn't turn up elsewhere.
pub spec fn adds_nothing(
  files: Listing,
  agreed: Listing,
  local: Listing,
  stored: Listing,
  skip: Skip,
  path: Str,
) -> Bool {
  not files.has(path)
    or (must_stay(agreed, stored, local, path) and files.get(path) == stored.get(path))
    or (must_stay(agreed, local, stored, path) and files.get(path) == local.get(path))
    or any from: Text {
      not skip.has(from)
        and (has_followed(files, agreed, local, stored, from, path)
          or has_followed(files, agreed, stored, local, from, path)
          or is_set_aside(files, agreed, local, stored, from, path))
    }
}

// Whether this side's file is at the same path, or one side renamed it and the other edited it.
pub spec fn is_kept(
  files: Listing,
  agreed: Listing,
  side: Listing,
  other: Listing,
  path: Str,
) -> Bool {
  files.get(path) == side.get(path)
    or (any to: Text { has_followed(files, agreed, other, side, path, to) })
    or any from: Text { has_followed(files, agreed, side, other, from, path) }
}

// Whether `renamer` moved a file that `editor` edited in place, and the edit is now at the new
// path.
pub spec fn has_followed(
  files: Listing,
  agreed: Listing,
  renamer: Listing,
  editor: Listing,
  from: Str,
  to: Str,
) -> Bool {
  is_renamed = agreed.has(from)
    and not agreed.has(to)
    and renamer.get(to) == agreed.get(from)
    and not renamer.has(from)
  is_edited = editor.has(from) and editor.get(from) != agreed.get(from) and not editor.has(to)
  is_renamed
    and is_beyond_doubt(agreed, renamer, from, to)
    and is_edited
    and files.get(to) == editor.get(from)
}

// An edit that follows a rename replaces the file at `to`, so that mustn't be some other file. It
// could be if it's empty, or if any other path lost or gained its content.
pub spec fn is_beyond_doubt(agreed: Listing, renamer: Listing, from: Str, to: Str) -> Bool {
  opaque
  content = agreed.get(from) else return false
  content.size > 0 and every path: Text {
    path == from or path == to or (agreed.get(path) == content) == (renamer.get(path) == content)
  }
}

// Whether the device's work met a stored file that stays, and is now at a path that's new to it.
pub spec fn is_set_aside(
  files: Listing,
  agreed: Listing,
  local: Listing,
  stored: Listing,
  from: Str,
  to: Str,
) -> Bool {
  is_own_work(agreed, local, stored, from)
    and (any other: Text {
      clash(from, other) and stored.has(other) and files.get(other) == stored.get(other)
    })
    and not local.has(to)
    and files.get(to) == local.get(from)
}

// Whether the device has added or edited this file, and it isn't what's stored there.
pub spec fn is_own_work(agreed: Listing, local: Listing, stored: Listing, path: Str) -> Bool {
  local.has(path) and local.get(path) != agreed.get(path) and local.get(path) != stored.get(path)
}

// Whether all that this side has written is somewhere in `files`, unless it's skipped. Old content
// at a new path doesn't count, since that may be a rename, which the other side's edit replaces.
pub spec fn keeps_new_content(files: Listing, agreed: Listing, side: Listing, skip: Skip) -> Bool {
  opaque
  every path, content in side {
    is_old = if agreed.has(path) {
      agreed.get(path) == content
    } else {
      has_content(agreed, content)
    }

    is_old or skip.has(path) or has_content(files, content)
  }
}

pub spec fn has_content(listing: Listing, content: Content) -> Bool {
  any _, other in listing { other == content }
}

// For a read-only device: the stored files, its own work that isn't skipped, and nothing else.
pub spec fn is_one_way_merge(
  files: Listing,
  agreed: Listing,
  local: Listing,
  stored: Listing,
  skip: Skip,
) -> Bool {
  opaque
  every path: Text {
    is_in_place = is_own_work(agreed, local, stored, path) and files.get(path) == local.get(path)
    (if stored.has(path) or skip.has(path) { files.get(path) == stored.get(path) })
      and (if is_own_work(agreed, local, stored, path) and not skip.has(path) {
        is_in_place or any to: Text { is_set_aside(files, agreed, local, stored, path, to) }
      })
      and if files.has(path) and not stored.has(path) {
        is_in_place or any from: Text {
          not skip.has(from) and is_set_aside(files, agreed, local, stored, from, path)
        }
      }
  }
}

// Whether a sync leaves this path alone on the device: it's skipped, or a skipped file is in its
// way.
pub spec fn is_out_of_reach(local: Listing, skip: Skip, path: Str) -> Bool {
  skip.has(path) or any other: Text { local.has(other) and skip.has(other) and clash(path, other) }
}

// Whether `disk` is the merged files, apart from those out of reach, where it's as it was listed.
pub spec fn is_received(disk: Listing, files: Listing, local: Listing, skip: Skip) -> Bool {
  every path: Text {
    disk.get(path)
      == if is_out_of_reach(local, skip, path) { local.get(path) } else { files.get(path) }
  }
}

// Whether a device has just the stored files, apart from those that it skips or is yet to receive.
pub spec fn has_just_stored(agreed: Listing, local: Listing, stored: Listing, skip: Skip) -> Bool {
  every path: Text {
    skip.has(path)
      or local.get(path) == stored.get(path)
      or (is_out_of_reach(local, skip, path) and not local.has(path) and not agreed.has(path))
  }
}

// Whether a device has every stored file within its reach, and none of its others is an agreed
// version or in a stored file's way.
pub spec fn has_all_and_own_work(
  agreed: Listing,
  local: Listing,
  stored: Listing,
  skip: Skip,
) -> Bool {
  every path: Text {
    is_out_of_reach(local, skip, path)
      or local.get(path) == stored.get(path)
      or (local.get(path) != agreed.get(path)
        and local.has(path)
        and every other: Text { not (stored.has(other) and clash(path, other)) })
  }
}
