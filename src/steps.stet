// The steps of a plan, as a device receives them. README.md says how to carry out each.
import json { Json }
import ./edits { Edits }
import ./listings { Checksum, Content, FileSize, Listing }
import ./renames
import ./skips { Skip }
import ./step_rules { avoids, edits_disk, edits_server }

pub type Step =
  | delete_stored(Delete)
  | rename_stored(Move)
  | upload(Upload)
  | commit
  | conflict_copy(Move)
  | delete(Delete)
  | rename(Move)
  | download(Download)
  | finish

pub Step is Json { tag = :member("action") }

// A step names the version that it deletes, moves or replaces, so that a device can tell if a file
// has changed since it was listed.
pub data Delete { path: Text, sha256: Checksum }
pub data Move { from: Text, to: Text, sha256: Checksum }
pub data Download { path: Text, size: FileSize, sha256: Checksum, replaces: Checksum? }

// `from` is where the device has this content now, and `to` is where it will be stored. The device
// always has it if the server needs its bytes.
pub data Upload { from: Text?, to: Text, size: FileSize, sha256: Checksum, needs_bytes: Bool }

// The steps that edit the stored files. `on_server` is the content that needn't be sent.
pub fn for_server(
  changes: Edits,
  local: Listing,
  skip: Skip,
  take on_server: Set<Content>,
) -> List<Step> {
  claim every step in result { edits_server(step) }
  claim result.size == changes.count()
  spec is_clear = every path: Text { not (skip.has(path) and changes.touches(path)) }
  claim if is_clear {
    every step in result { avoids(step, skip) }
  }

  var steps = List<Step>(), known = on_server, holders = Map<Content, Text>()
  for path, content in local {
    invariant every _, holder in holders { not skip.has(holder) }

    if not skip.covers(path) { holders[content] = path }
  }

  for deletion in changes.deletions { steps.push(:delete_stored(deletion_of(deletion))) }

  for move in changes.renames {
    invariant if is_clear {
      every step in steps { avoids(step, skip) }
    }

    steps.push(:rename_stored(move_of(move)))
  }

  for edits.Write { path, content, .. } in changes.writes {
    from = if local.get(path) == content { some(path) } else { holders.get(content) }
    needs_bytes = known.add(content)
    steps.push(:upload(Upload {
      from,
      to: path,
      size: content.size,
      sha256: content.sha256,
      needs_bytes,
    }))
  }

  steps
}

// The steps that edit the device's files.
pub fn for_device(copies: [renames.Rename], changes: Edits) -> List<Step> {
  claim are_for_device(result, copies, changes)
  claim every step in result { edits_disk(step) }

  var steps = List<Step>()
  for move in copies { steps.push(:conflict_copy(move_of(move))) }
  for deletion in changes.deletions { steps.push(:delete(deletion_of(deletion))) }
  for move in changes.renames { steps.push(:rename(move_of(move))) }
  for edits.Write { path, content, replaces } in changes.writes {
    steps.push(:download(Download {
      path,
      size: content.size,
      sha256: content.sha256,
      replaces: replaces?.sha256,
    }))
  }

  steps
}

fn deletion_of(deletion: edits.Deletion) -> Delete {
  Delete { path: deletion.path, sha256: deletion.content.sha256 }
}

fn move_of(rename: renames.Rename) -> Move {
  Move { from: rename.from, to: rename.to, sha256: rename.content.sha256 }
}

// Whether these are a step for each copy and each edit, in order, and no others.
pub spec fn are_for_device(steps: [Step], copies: [renames.Rename], changes: Edits) -> Bool {
  first_rename = copies.size + changes.deletions.size
  first_download = first_rename + changes.renames.size
  has_moves(steps, 0, copies)
    and has_deletions(steps, copies.size, changes.deletions)
    and has_moves(steps, first_rename, changes.renames)
    and has_downloads(steps, first_download, changes.writes)
    and steps.size == first_download + changes.writes.size
}

pub spec fn has_deletions(steps: [Step], at: Int, deletions: [edits.Deletion]) -> Bool {
  every i, deletion in deletions {
    steps.get(at + i) is some(:delete(step))
      and step.path == deletion.path
      and step.sha256 == deletion.content.sha256
  }
}

pub spec fn has_moves(steps: [Step], at: Int, moves: [renames.Rename]) -> Bool {
  every i, move in moves {
    steps.get(at + i) is some(:conflict_copy(step) | :rename(step))
      and step.from == move.from
      and step.to == move.to
      and step.sha256 == move.content.sha256
  }
}

pub spec fn has_downloads(steps: [Step], at: Int, writes: [edits.Write]) -> Bool {
  every i, write in writes {
    steps.get(at + i) is some(:download(step))
      and step.path == write.path
      and Content { size: step.size, sha256: step.sha256 } == write.content
      and step.replaces == write.replaces?.sha256
  }
}
