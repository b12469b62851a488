// The commits that devices and restores make.
part of sync

// Makes all of the plan's changes to the stored files. Committing again does nothing. If this
// fails, the change that it's in has to be dropped.
pub fn commit(edit state: State, writer: Writer, id: Str, now: Moment, limits: Quotas) {
  claim succeeds == can_commit(old state, writer.device, id, limits)
  claim if succeeds and (old state).plan_of(writer.device.id) is some(saved) {
    if saved.stage is :planned {
      has_stored(old state, state, writer.device.folder, saved.stored_changes)
        and has_agreed(old state, state, writer.device.id, saved.agreed_at_commit)
        and state.plan_of(writer.device.id)
          == SavedPlan { ..saved, stage: :committed, stored_changes: [], agreed_at_commit: [] }
    } else {
      identical(state, old state)
    }
  }

  // The rest is for the proofs of State.rules.
  claim if succeeds {
    identical(state, old state) or only_commits(old state, state, writer.device)
  }

  device = writer.device
  plan = latest_plan(state, device, id)
  if plan.stage is not :planned { return }
  if state.folder(device.folder).version != plan.folder_version {
    fail error.conflict("The folder has changed. Submit the listing again.", code: "stale")
  }

  rows = bytes_for_all(state, device, plan.stored_changes)
  new = NewCommit { folder: device.folder, at: now, by: device.name }
  make_version(edit state, new, plan.stored_changes, rows, limits)
  _ = state.uploads.remove_range(:under(device.id))
  agree(edit state, device, plan.agreed_at_commit)
  committed = SavedPlan { ..plan, stage: :committed, stored_changes: [], agreed_at_commit: [] }
  state.plans.put(device.id, PlanRow(committed))
}

// These are all found before the commit, since some may only be in a file that it removes.
fn bytes_for_all(state: State, device: Enrolled, changes: [Change]) -> List<attachments.File?> {
  claim succeeds == has_all_bytes(state, device, changes)
  claim if succeeds { are_bytes_for(result, changes) }

  changes.map(change => change.after.map(content => bytes_for(state, device, content)))
}

fn bytes_for(state: State, device: Enrolled, content: Content) -> attachments.File {
  claim if succeeds { is_content(result, content) }

  found = find_bytes(state, device, content.sha256)
  if found is some(bytes) and content_of(bytes) == content { return bytes }
  fail error.conflict("Some of the plan's bytes haven't been uploaded.", code: "upload_missing")
}

fn find_bytes(state: State, device: Enrolled, sha256: Str) -> attachments.File? {
  // Knowing a checksum isn't enough to get another folder's bytes, or another device's upload.
  claim identical(result, state.uploads.row((device.id, sha256))?.bytes)
    or (result is not none
      and any path: Text { identical(result, state.bytes_at(device.folder, path)) })

  // `can_commit` goes by this function too, so it mustn't miss bytes that are here.
  claim if state.uploads.row((device.id, sha256))?.bytes is not none { result is not none }
  claim every path: Text {
    if state.bytes_at(device.folder, path)?.sha256 == sha256 { result?.sha256 == sha256 }
  }

  state.stored_bytes(device.folder, sha256) else state.uploads.get((device.id, sha256))?.bytes
}

// Puts back an earlier version's files by a new commit, unless that would change nothing.
pub fn restore(
  edit state: State,
  from: OwnVersion,
  wanted: Selection,
  now: Moment,
  limits: Quotas,
) -> Counts {
  spec at_start = (old state).stored_listing(from.folder)
  spec offered = versions.listing_at(old state, from.folder, from.number)
  claim if succeeds {
    every path: Text {
      is_content(state.bytes_at(from.folder, path), wanted.leaves(path, at_start, offered))
    }
  }

  // This is for the proofs of State.rules.
  claim if succeeds {
    identical(state, old state)
      or (has_new_version(old state, state, from.folder) and is_latest_by(state, from.folder, none))
  }

  stored = state.stored_listing(from.folder)
  earlier = versions.listing_at(state, from.folder, from.number)
  changes = listings.changes(stored, restoring.restored(stored, earlier, wanted))
  if not changes.is_empty() {
    rows = changes.map(
      change => change.after.map(content => bytes_held_for(state, from.folder, content))
    )
    make_version(
      edit state,
      NewCommit { folder: from.folder, at: now, by: none },
      changes,
      rows,
      limits,
    )
  }

  history.counts_of(changes)
}

// The content has to be one that an offered version has.
fn bytes_held_for(state: State, folder: Str, content: Content) -> attachments.File {
  claim is_content(result, content)

  found = versions.offered_bytes(state, folder, content.sha256)
  if found is some(bytes) and content_of(bytes) == content { return bytes }
  panic("an offered version has lost its bytes")
}

// Makes the folder's next version, and remembers what that replaces. `rows` has the bytes that each
// change leaves at its path.
fn make_version(
  edit state: State,
  new: NewCommit,
  changes: [Change],
  rows: [attachments.File?],
  limits: Quotas,
) {
  proved require are_bytes_for(rows, changes)
  claim succeeds == has_room_for_bytes(old state, new.folder, changes, limits)
  claim if succeeds {
    has_stored(old state, state, new.folder, changes)
      and has_new_version(old state, state, new.folder)
      and is_latest_by(state, new.folder, new.by)
  }

  check_replaced(state, new.folder, changes)
  folder = state.folder(new.folder)
  Turnover { added, freed, leaving } = turnover(state, new.folder, changes)
  check_commit(state, folder.owner, added - freed, limits)

  to_keep = leaving.map(content => bytes_held_for(state, new.folder, content))
  store_changes(edit state, new.folder, changes, rows)
  version = folder.version + 1
  state.folders.put(new.folder, Folder { ..folder, version, bytes: folder.bytes + added - freed })
  state.history.record(new, folder.owner, version, changes, to_keep)
  prove records_replaced(old state, state, new.folder, version)
  for id in state.history.forget_to_fit(folder.owner, limits) {
    state.leftovers.put(id, Leftovers { due: new.at })
  }
}

// History takes each change's word for what it replaces.
fn check_replaced(state: State, folder: Str, changes: [Change]) {
  claim every change in changes {
    is_content(state.bytes_at(folder, change.path), change.before)
  }

  for change in changes {
    if change.before != state.content_at(folder, change.path) {
      panic("a commit was planned from other files")
    }
  }
}

fn store_changes(edit state: State, folder: Str, changes: [Change], rows: [attachments.File?]) {
  proved require are_bytes_for(rows, changes)
  claim has_stored(old state, state, folder, changes)
  claim every key: (Text, Text) {
    key.0 == folder or identical(state.files.row(key), (old state).files.row(key))
  }

  for index, change in changes {
    match rows[index] {
      some(bytes) => state.files.put((folder, change.path), StoredFile { bytes })
      none => state.files.remove((folder, change.path))
    }
  }
}
