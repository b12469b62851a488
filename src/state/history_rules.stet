// The conditions that `State.rules` puts on history.
part of state

fn State.remembers(self, folder: Str, commit: Int) -> Bool {
  @folders.has(folder) and commit > @oldest(folder)
}

// Whether what each changed path had is recorded under the folder's new version.
fn records_changes(before: State, after: State) -> Bool {
  after.files.all_changes(before.files, ((id, path), _, _) => {
    folder = after.folders.get(id) else return true
    after.history.replaced.get((id, path, folder.version)) is some(row)
      and row.content == before.content_at(id, path)
  })
}

// Whether records are only added for a new version, and only removed once they're forgotten, which
// is for good.
fn leaves_the_past(before: State, after: State) -> Bool {
  after.history.replaced.all_changes(before.history.replaced, ((id, path, version), _, new_row) => {
    row = new_row else return not after.remembers(id, version)
    before.folders.get(id) is some(earlier)
      and version > earlier.version
      and row.content == before.content_at(id, path)
  })
    and after.history.spans.all_changes(before.history.spans, (id, _, new_span) => {
      span = new_span else return true
      not before.folders.has(id) or span.oldest >= before.oldest(id)
    })
}

// Whether content that's needed until this commit is forgotten is still there.
fn State.holds_for(self, folder: Str, commit: Int, sha256: Str) -> Bool {
  not @remembers(folder, commit)
    or (@history.kept.get((folder, sha256)) is some(kept) and kept.version >= commit)
    or @files.count_by(it => it.checksum, (folder, sha256)) > 0
}

fn keeps_offered_bytes(before: State, after: State) -> Bool {
  after.files.all_changes(before.files, ((id, _), old_file, _) => {
    file = old_file else return true
    folder = after.folders.get(id) else return true
    after.holds_for(id, folder.version, file.bytes.sha256)
  })
    and after.history.kept.all_changes(before.history.kept, ((id, sha256), old_row, new_row) => {
      if new_row is some(row) and row.bytes.sha256 != sha256 { return false }
      kept = old_row else return true
      after.holds_for(id, kept.version, sha256)
    })
}

// A device's commit may make its owner forget commits in any of their folders.
fn changes_own_history(before: State, after: State, user_id: Str) -> Bool {
  after.history.spans.all_changes(before.history.spans, (id, _, _) => {
    owner = before.folder(id).owner
    owner == user_id or before.committing_owner(user_id) == owner
  })
}

fn State.committing_owner(self, user_id: Str) -> Text? {
  device = try @devices.get(try device_id(user_id))
  if device.access is :read_write { @folder(device.folder).owner } else { none }
}

fn fits_after_commits(before: State, after: State, limits: Quotas) -> Bool {
  after.folders.all_changes(before.folders, (_, old_folder, new_folder) => {
    (some(earlier), some(folder)) = (old_folder, new_folder) else return true
    folder.version == earlier.version or after.history.fits(folder.owner, limits)
  })
}

// Whether each folder that a commit made forget something couldn't have kept one more commit and
// still been small.
fn spares_small_histories(before: State, after: State, limits: Quotas) -> Bool {
  after.folders.all_changes(before.folders, (_, old_folder, new_folder) => {
    (some(earlier), some(folder)) = (old_folder, new_folder) else return true
    folder.version == earlier.version
      or before.folders.all_with_key(it => it.owner, folder.owner).keys().all(id => {
        after.oldest(id) <= before.oldest(id) or after.had_to_forget(id, limits)
      })
  })
}

// Whether the folder's last forgotten commit and those after it are too much to be small.
fn State.had_to_forget(self, folder: Str, limits: Quotas) -> Bool {
  (last, span) = (@oldest(folder), @history.spans.get(folder))
  commit = @history.commits.get((folder, last)) else return false
  commit.paths + (span?.paths else 0) > limits.history_paths / 40
    or @history.bytes_kept_for(folder, last) + (span?.bytes else 0) > limits.history_bytes / 40
}
