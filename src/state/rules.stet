// The rules that every change to the tables has to pass.
part of state

const max_folders = 20

pub State is saved_state.Stored {
  keeps_members = true
  keeps_files = true

  fn rules(before: State, after: State, edit tx: Tx) {
    // A new table won't compile until it's listed here.
    State {
      folders,
      devices,
      files,
      history: _,
      agreed,
      deferred,
      plans,
      shares,
      uploads,
      leftovers: _,
      is_usage_counted,
    } = after

    limits = settings.Given<Quotas>.get()

    // `count_usage` has no caller, and records what's there already, even if that's over a quota.
    is_first_count = is_usage_counted != before.is_usage_counted
    kept_first_count = tx.keeps_rule(
      "older data is counted once, and that only records shares and bytes",
      not is_first_count or (is_usage_counted and only_records_usage(before, after)),
    )
    proved require kept_first_count

    own_folders = folders.all_changes(
      before.folders,
      (_, old_folder, new_folder) => match (old_folder, new_folder) {
        (some(folder), none) | (none, some(folder)) => folder.owner == tx.user_id
        else => old_folder?.owner == new_folder?.owner
      },
    )

    kept_own_folders = tx.keeps_rule(
      "only its owner adds or removes a folder, and it never changes hands",
      own_folders,
    )
    proved require kept_own_folders

    tx.guard_rule(
      "an owner's folders are within the quota",
      folders.count_by(it => it.owner, tx.user_id) <= max_folders,
      message: "You have too many folders.",
    )

    by_owner = devices.all_changes(
      before.devices,
      (_, old_device, new_device) => match (old_device, new_device) {
        (some(device), none) | (none, some(device)) => before.is_owner(tx.user_id, device.folder)
        else => old_device == new_device
      },
    )

    kept_by_owner = tx.keeps_rule(
      "only a folder's owner enrolls or removes a device, and none is edited",
      by_owner,
    )
    proved require kept_by_owner

    // Once the owner has removed a folder, anyone may clear away its files.
    by_writer = files.all_changes(before.files, ((folder, _), _, file) => {
      if folders.has(folder) {
        before.is_writer(tx.user_id, folder)
          or (before.is_owner(tx.user_id, folder) and after.was_restored(folder))
      } else {
        file is none
      }
    })

    kept_by_writer = tx.keeps_rule(
      "only a folder's read-write devices, and its owner's restores, change its files",
      by_writer,
    )
    proved require kept_by_writer

    // A plan relies on this to tell that the files are still the ones that it saw.
    is_counted = files.all_changes(before.files, ((id, _), _, _) => {
      folder = folders.get(id) else return true
      before.folders.get(id) is some(earlier) and folder.version > earlier.version
    })
      and folders.all_changes(before.folders, (_, old_folder, new_folder) => {
        not (old_folder is some(earlier)
          and new_folder is some(folder)
          and folder.version < earlier.version)
      })

    kept_counted =
      tx.keeps_rule("a folder's version goes up when its files change, and never down", is_counted)
    proved require kept_counted

    kept_versions = tx.keeps_rule(
      "an offered version keeps its files",
      records_changes(before, after) and leaves_the_past(before, after),
    )
    proved require kept_versions

    tx.guard_rule("an offered version keeps its bytes", keeps_offered_bytes(before, after))

    tx.guard_rule(
      "only an owner and their read-write devices change their history",
      changes_own_history(before, after, tx.user_id),
    )

    tx.guard_rule(
      "an owner's history is within its limits after each commit",
      fits_after_commits(before, after, limits),
    )

    tx.guard_rule(
      "no commit makes a folder forget those of its latest commits that together are small",
      spares_small_histories(before, after, limits),
    )

    own_records = agreed.all_changes(before.agreed, ((id, _), _, row) => {
      after.may_edit_record(tx.user_id, id, is_removal: row is none)
    })
      and deferred.all_changes(before.deferred, ((id, _), _, row) => {
        after.may_edit_record(tx.user_id, id, is_removal: row is none)
      })
      and plans.all_changes(before.plans, (id, _, row) => {
        after.may_edit_record(tx.user_id, id, is_removal: row is none)
      })
      and shares.all_changes(before.shares, (id, _, row) => {
        is_first_count or after.may_edit_record(tx.user_id, id, is_removal: row is none)
      })
      and uploads.all_changes(before.uploads, ((id, _), _, row) => {
        after.may_edit_record(tx.user_id, id, is_removal: row is none)
      })

    kept_own_records = tx.keeps_rule("only a device changes the records of its syncs", own_records)
    proved require kept_own_records

    have_shares = plans.all_changes(before.plans, (id, old_row, new_row) => {
      new_row is none or new_row?.plan.id == old_row?.plan.id or shares.has(id)
    })
      and shares.all_changes(before.shares, (id, _, row) => {
        share = row else return not devices.has(id)
        devices.get(id) is some(device) and after.is_owner(share.owner, device.folder)
      })
      and devices.all_changes(before.devices, (id, _, row) => row is not none or not shares.has(id))

    kept_shares = tx.keeps_rule(
      "a device that gets a plan holds a share of its owner's paths until it's removed",
      have_shares,
    )
    proved require kept_shares

    few_paths = shares.all_changes(before.shares, (_, old_share, new_share) => {
      share = new_share else return true
      share.paths <= (old_share?.paths else 0) or after.total_shares(share.owner) <= limits.paths
    })

    tx.guard_rule("an owner's shares never grow past the quota", is_first_count or few_paths)

    few_bytes = folders.all_changes(before.folders, (_, old_folder, new_folder) => {
      folder = new_folder else return true
      folder.bytes <= (old_folder?.bytes else 0) or after.total_bytes(folder.owner) <= limits.bytes
    })

    tx.guard_rule("an owner's stored bytes never grow past the quota", is_first_count or few_bytes)

    true_bytes = uploads.all_changes(before.uploads, ((_, sha256), _, row) => {
      upload = row else return true
      bytes = upload.bytes else return true
      bytes.sha256 == sha256 and content_of(bytes) == upload.content
    })

    kept_true_bytes = tx.keeps_rule("an upload's bytes are the ones that were listed", true_bytes)
    proved require kept_true_bytes
  }
}

fn State.is_writer(self, user_id: Str, folder: Str) -> Bool {
  device_id(user_id) is some(id)
    and @devices.get(id) is some(device)
    and device.folder == folder
    and device.access is :read_write
}

// Whether the folder's latest commit is a restore.
fn State.was_restored(self, id: Str) -> Bool {
  @folders.get(id) is some(folder)
    and @history.commits.get((id, folder.version)) is some(commit)
    and commit.by is none
}

// Anyone may clear away the records of a device that has been removed.
fn State.may_edit_record(self, user_id: Str, device: Str, is_removal: Bool) -> Bool {
  if @devices.has(device) { device_id(user_id) == device } else { is_removal }
}
