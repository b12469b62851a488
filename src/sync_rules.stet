// What each stage of a sync has to do to the stored data. Only claims use these.
part of sync

// Whether the draft has the plan's steps and changes, and takes the recorded listing through each
// of the plan's agreed ones.
pub spec fn is_draft_of(drafted: Draft, plan: Plan, recorded: Listing, agreed: Listing) -> Bool {
  needs_commit = plan.steps.has(:commit)
  once_saved = if needs_commit { agreed } else { plan.agreed_at_commit }
  drafted.steps == plan.steps
    and drafted.plan.stored_changes == plan.stored_changes
    and drafted.plan.stage == (if needs_commit { Stage.planned } else { :committed })
    and are_changes(drafted.agreed_now, recorded, once_saved)
    and are_changes(drafted.plan.agreed_at_commit, once_saved, plan.agreed_at_commit)
    and are_changes(drafted.plan.agreed_at_finish, plan.agreed_at_commit, plan.agreed_at_finish)
}

pub spec fn was_cut_off_with(state: State, device: Str, path: Str, content: Content) -> Bool {
  state.plans.row(device) is some(saved)
    and saved.stage is :committed
    and agreement.is_in_plan(saved.agreed_at_finish, path, content)
}

// Whether these changes were made to the device's recorded listing, and no others.
pub spec fn has_agreed(before: State, after: State, device: Str, changes: [Change]) -> Bool {
  every path: Text {
    row = after.agreed.row((device, path))
    if touches(changes, path) {
      any change in changes { change.path == path and change.after == row }
    } else {
      row == before.agreed.row((device, path))
    }
  }
}

// The same for a folder's files.
pub spec fn has_stored(before: State, after: State, folder: Str, changes: [Change]) -> Bool {
  every path: Text {
    bytes = after.bytes_at(folder, path)
    if touches(changes, path) {
      any change in changes { change.path == path and is_content(bytes, change.after) }
    } else {
      identical(bytes, before.bytes_at(folder, path))
    }
  }
}

// Whether this share is no more than the device holds, or leaves its owner within the quota.
pub spec fn has_room(state: State, device: Enrolled, paths: Size, limits: Quotas) -> Bool {
  folder = state.folders.row(device.folder) else return false
  held = state.shares.row(device.id)?.paths else 0
  paths <= held or state.total_shares(folder.owner) - held + paths <= limits.paths
}

// Whether the device now holds this share of its owner's paths, and no other share changed.
pub spec fn has_taken_share(before: State, after: State, device: Enrolled, paths: Size) -> Bool {
  share = after.shares.row(device.id) else return false
  share.paths == paths
    and before.folders.row(device.folder)?.owner == share.owner
    and after.shares.differs_only_at(before.shares, device.id)
}

// Whether only this device's uploads changed, and none of them gained bytes.
pub spec fn only_expects(before: State, after: State, device: Str) -> Bool {
  every key: (Text, Text) {
    row = after.uploads.row(key)
    identical(row, before.uploads.row(key)) or (key.0 == device and row?.bytes is none)
  }
}

// Whether this is the device's latest plan and, unless it's committed already, no other commit has
// overtaken it, all of its bytes are here, and the owner has room for them.
pub spec fn can_commit(state: State, device: Enrolled, id: Str, limits: Quotas) -> Bool {
  saved = state.plans.row(device.id) else return false
  if saved.id != id { return false }
  if saved.stage is not :planned { return true }
  folder = state.folders.row(device.folder) else return false
  Turnover { added, freed, .. } = turnover(state, device.folder, saved.stored_changes)
  folder.version == saved.folder_version
    and has_all_bytes(state, device, saved.stored_changes)
    and (added <= freed or state.total_bytes(folder.owner) + added - freed <= limits.bytes)
}

spec fn are_bytes_for(rows: [attachments.File?], changes: [Change]) -> Bool {
  rows.size == changes.size
    and every index, change in changes { is_content(rows[index], change.after) }
}

pub spec fn has_all_bytes(state: State, device: Enrolled, changes: [Change]) -> Bool {
  every change in changes {
    if change.after is some(content) {
      is_content(find_bytes(state, device, content.sha256), content)
    }
  }
}

// Whether the folder's version went up, the device's uploads are gone, and nobody else's rows
// changed.
pub spec fn only_commits(before: State, after: State, device: Enrolled) -> Bool {
  before.folders.row(device.folder) is some(earlier)
    and after.folders.row(device.folder) is some(folder)
    and folder.owner == earlier.owner
    and folder.version > earlier.version
    and after.folders.differs_only_at(before.folders, device.folder)
    and after.plans.differs_only_at(before.plans, device.id)
    and every key: (Text, Text) {
      (key.0 == device.folder or identical(after.files.row(key), before.files.row(key)))
        and (key.0 == device.id or identical(after.agreed.row(key), before.agreed.row(key)))
        and identical(
          after.uploads.row(key),
          if key.0 == device.id { none } else { before.uploads.row(key) },
        )
    }
}
