// What each stage of a sync has to do to the stored data. Only claims use these.
part of sync

// Whether the draft has the plan's steps and changes, and takes the recorded listing through each
// of the plan's agreed ones.
pub spec fn is_draft_of(drafted: Draft, plan: Plan, recorded: Listing, agreed: Listing) -> Bool {
  needs_commit = plan.steps.has(:commit)
  once_saved = if needs_commit { agreed } else { plan.agreed_at_commit }
  drafted.steps == plan.steps
    and drafted.plan.stored_changes == plan.stored_changes
    and drafted.plan.stage == (if needs_commit { Stage.planned } else { :committed })
    and are_changes(drafted.agreed_now, recorded, once_saved)
    and are_changes(drafted.plan.agreed_at_commit, once_saved, plan.agreed_at_commit)
    and are_changes(drafted.plan.agreed_at_finish, plan.agreed_at_commit, plan.agreed_at_finish)
}

// agreement.stet says what a deferred change is. It has a row, or is still in the latest plan.
pub spec fn is_deferred(state: State, device: Str, change: Change) -> Bool {
  state.has_deferred_row(device, change)
    or (state.plan_of(device) is some(saved)
      and saved.stage is :committed
      and saved.agreed_at_finish.has(change))
}

// Whether these are just the deferred changes that a listing with this `skip` can't settle.
pub spec fn stay_deferred(changes: [Change], state: State, device: Str, skip: Skip) -> Bool {
  opaque
  (every change in changes { skip.has(change.path) and is_deferred(state, device, change) })
    and every change: Change {
      if skip.has(change.path) and is_deferred(state, device, change) { changes.has(change) }
    }
}

// Whether a deferred change found this version at the path, or was to leave it there.
pub spec fn defers_version(state: State, device: Str, path: Str, content: Content) -> Bool {
  (state.deferred.row((device, path)) is some(row)
      and (row.before == content or row.after == content))
    or (state.plan_of(device) is some(saved)
      and saved.stage is :committed
      and agreement.has_version(saved.agreed_at_finish, path, content))
}

// Whether these changes were made to the device's recorded listing, and no others.
pub spec fn has_agreed(before: State, after: State, device: Str, changes: [Change]) -> Bool {
  every path: Text {
    row = after.agreed.row((device, path))
    if touches(changes, path) {
      any change in changes { change.path == path and change.after == row }
    } else {
      row == before.agreed.row((device, path))
    }
  }
}

// The same for a folder's files.
pub spec fn has_stored(before: State, after: State, folder: Str, changes: [Change]) -> Bool {
  every path: Text {
    bytes = after.bytes_at(folder, path)
    if touches(changes, path) {
      any change in changes { change.path == path and is_content(bytes, change.after) }
    } else {
      identical(bytes, before.bytes_at(folder, path))
    }
  }
}

// Whether the device has a deferred row just where this list has a change, and it's from the list.
pub spec fn has_deferred(state: State, device: Str, changes: [Change]) -> Bool {
  every path: Text {
    match state.deferred.row((device, path)) {
      some(row) => changes.has(Change { path, before: row.before, after: row.after })
      none => not touches(changes, path)
    }
  }
}

pub spec fn is_in_share(situation: Situation, plan: Plan, deferred: [Change], path: Str) -> Bool {
  situation.local.has(path)
    or situation.stored.has(path)
    or plan.merged.has(path)
    or (situation.skip.has(path) and situation.agreed.has(path))
    or touches(deferred, path)
}

// Whether this share is no more than the device holds, or leaves its owner within the quota.
pub spec fn has_room_for_share(
  state: State,
  device: Enrolled,
  paths: Size,
  limits: Quotas,
) -> Bool {
  folder = state.folders.row(device.folder) else return false
  held = state.shares.row(device.id)?.paths else 0
  paths <= held or state.total_shares(folder.owner) - held + paths <= limits.paths
}

// Whether the device now holds this share of its owner's paths, and no other share changed.
pub spec fn has_taken_share(before: State, after: State, device: Enrolled, paths: Size) -> Bool {
  share = after.shares.row(device.id) else return false
  share.paths == paths
    and before.folders.row(device.folder)?.owner == share.owner
    and after.shares.differs_only_at(before.shares, device.id)
}

// Whether only this device's uploads changed, and none of them gained bytes.
pub spec fn only_expects(before: State, after: State, device: Str) -> Bool {
  every key: (Text, Text) {
    row = after.uploads.row(key)
    identical(row, before.uploads.row(key)) or (key.0 == device and row?.bytes is none)
  }
}

// Whether this is the device's latest plan and, unless it's committed already, no other commit has
// overtaken it, all of its bytes are here, and the owner has room for them.
pub spec fn can_commit(state: State, device: Enrolled, id: Str, limits: Quotas) -> Bool {
  saved = state.plan_of(device.id) else return false
  if saved.id != id { return false }
  if saved.stage is not :planned { return true }
  state.folders.row(device.folder)?.version == saved.folder_version
    and has_all_bytes(state, device, saved.stored_changes)
    and has_room_for_bytes(state, device.folder, saved.stored_changes, limits)
}

// Whether these changes add no bytes, or leave the owner within the quota. History plays no part.
pub spec fn has_room_for_bytes(state: State, id: Str, changes: [Change], limits: Quotas) -> Bool {
  folder = state.folders.row(id) else return false
  Turnover { added, freed, .. } = turnover(state, id, changes)
  added <= freed or state.total_bytes(folder.owner) + added - freed <= limits.bytes
}

pub spec fn is_latest_by(state: State, id: Str, by: Text?) -> Bool {
  state.folders.row(id) is some(folder)
    and state.history.commits.row((id, folder.version)) is some(latest)
    and latest.by == by
}

spec fn are_bytes_for(rows: [attachments.File?], changes: [Change]) -> Bool {
  rows.size == changes.size
    and every index, change in changes { is_content(rows[index], change.after) }
}

pub spec fn has_all_bytes(state: State, device: Enrolled, changes: [Change]) -> Bool {
  every change in changes {
    if change.after is some(content) {
      is_content(find_bytes(state, device, content.sha256), content)
    }
  }
}

// Whether the folder's version went up, its history has what that replaced, and no other folder or
// its files changed.
pub spec fn has_new_version(before: State, after: State, id: Str) -> Bool {
  before.folders.row(id) is some(earlier)
    and after.folders.row(id) is some(folder)
    and folder.owner == earlier.owner
    and folder.version > earlier.version
    and after.folders.differs_only_at(before.folders, id)
    and records_replaced(before, after, id, folder.version)
    and every other: Text {
      if after.history.spans.row(other) is some(span) {
        before.history.had(other, span)
          or (other == id
            and before.history.spans.row(id) is none
            and span.oldest >= earlier.version)
      }
    }
}

// Whether each file that changed is recorded under this version, and each new record is true.
spec fn records_replaced(before: State, after: State, folder: Str, version: Int) -> Bool {
  (every key: (Text, Text) {
    identical(after.files.row(key), before.files.row(key))
      or (key.0 == folder
        and after.history.replaced.row((key.0, key.1, version)) is some(row)
        and is_content(before.bytes_at(folder, key.1), row.content))
  })
    and every key: (Text, Text, Int) {
      identical(after.history.replaced.row(key), before.history.replaced.row(key))
        or (key.0 == folder
          and key.2 == version
          and after.history.replaced.row(key) is some(row)
          and is_content(before.bytes_at(folder, key.1), row.content))
    }
}

// Whether the folder has a new version, the device's uploads are gone, and no other device's rows
// changed.
pub spec fn only_commits(before: State, after: State, device: Enrolled) -> Bool {
  has_new_version(before, after, device.folder)
    and after.plans.differs_only_at(before.plans, device.id)
    and every key: (Text, Text) {
      (key.0 == device.id or identical(after.agreed.row(key), before.agreed.row(key)))
        and identical(
          after.uploads.row(key),
          if key.0 == device.id { none } else { before.uploads.row(key) },
        )
    }
}
