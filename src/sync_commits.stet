// The commits that devices and restores make.
part of sync

// Puts back an earlier version's files by a new commit, unless that would change nothing.
pub fn restore(
  edit state: State,
  from: OwnVersion,
  wanted: Selection,
  now: Moment,
  limits: Quotas,
) -> Counts {
  spec at_start = (old state).stored_listing(from.folder)
  spec offered = versions.listing_at(old state, from.folder, from.number)
  claim if succeeds {
    every path: Text {
      is_content(state.bytes_at(from.folder, path), wanted.leaves(path, at_start, offered))
    }
  }

  // This is for the proofs of State.rules.
  claim if succeeds {
    identical(state, old state)
      or (has_new_version(old state, state, from.folder) and is_latest_by(state, from.folder, none))
  }

  stored = state.stored_listing(from.folder)
  earlier = versions.listing_at(state, from.folder, from.number)
  changes = listings.changes(stored, restoring.restored(stored, earlier, wanted))
  if not changes.is_empty() {
    rows =
      changes.map(change => change.after.map(content => offered_bytes(state, from.folder, content)))
    make_version(
      edit state,
      NewCommit { folder: from.folder, at: now, by: none },
      changes,
      rows,
      limits,
    )
  }

  history.counts_of(changes)
}

fn offered_bytes(state: State, folder: Str, content: Content) -> attachments.File {
  claim is_content(result, content)

  found = versions.offered_bytes(state, folder, content.sha256)
  if found is some(bytes) and content_of(bytes) == content { return bytes }
  panic("an offered version has lost its bytes")
}

// Makes the folder's next version, and remembers what that replaces. `rows` has the bytes that each
// change leaves at its path.
fn make_version(
  edit state: State,
  new: NewCommit,
  changes: [Change],
  rows: [attachments.File?],
  limits: Quotas,
) {
  proved require are_bytes_for(rows, changes)
  claim succeeds == has_room_for(old state, new.folder, changes, limits)
  claim if succeeds {
    has_stored(old state, state, new.folder, changes)
      and has_new_version(old state, state, new.folder)
      and is_latest_by(state, new.folder, new.by)
  }

  check_replaced(state, new.folder, changes)
  folder = state.folder(new.folder)
  Turnover { added, freed, leaving } = turnover(state, new.folder, changes)
  check_commit(state, folder.owner, added - freed, limits)

  to_keep = leaving.map(content => offered_bytes(state, new.folder, content))
  store_changes(edit state, new.folder, changes, rows)
  version = folder.version + 1
  state.folders.put(new.folder, Folder { ..folder, version, bytes: folder.bytes + added - freed })
  state.history.record(new, folder.owner, version, changes, to_keep)
  prove records_replaced(old state, state, new.folder, version)
  for id in state.history.forget_to_fit(folder.owner, limits) {
    state.leftovers.put(id, Leftovers { due: new.at })
  }
}

// History takes each change's word for what it replaces.
fn check_replaced(state: State, folder: Str, changes: [Change]) {
  claim every change in changes {
    is_content(state.bytes_at(folder, change.path), change.before)
  }

  for change in changes {
    if change.before != state.content_at(folder, change.path) {
      panic("a commit was planned from other files")
    }
  }
}

fn store_changes(edit state: State, folder: Str, changes: [Change], rows: [attachments.File?]) {
  proved require are_bytes_for(rows, changes)
  claim has_stored(old state, state, folder, changes)
  claim every key: (Text, Text) {
    key.0 == folder or identical(state.files.row(key), (old state).files.row(key))
  }

  for index, change in changes {
    match rows[index] {
      some(bytes) => state.files.put((folder, change.path), StoredFile { bytes })
      none => state.files.remove((folder, change.path))
    }
  }
}
