// The rules that every change to the tables has to pass. Each is checked as the change is made, and
// one with a `proved require` is also proved of every route and job. The conditions on history are
// in history_rules.stet, and those on the first count are in older_data.stet.
//
// A proved condition may have to be `inline`, for the prover to follow it through a change's loops.
part of state

const max_folders = 20

pub State is saved_state.Stored {
  keeps_members = true
  keeps_files = true

  fn rules(before: State, after: State, edit tx: Tx) {
    // A new table won't compile until it's listed here.
    State {
      folders: _,
      devices: _,
      files: _,
      history: _,
      agreed: _,
      deferred: _,
      plans: _,
      shares: _,
      uploads: _,
      leftovers: _,
      is_usage_counted: _,
    } = after

    limits = settings.Given<Quotas>.get()

    kept_first_count = tx.keeps_rule(
      "older data is counted once, and that only records shares and bytes",
      counts_once(before, after),
    )
    proved require kept_first_count

    kept_own_folders = tx.keeps_rule(
      "only its owner adds or removes a folder, and it never changes hands",
      changes_own_folders(before, after, tx.user_id),
    )
    proved require kept_own_folders

    tx.guard_rule(
      "an owner's folders are within the quota",
      after.has_few_folders(tx.user_id),
      message: "You have too many folders.",
    )

    kept_own_devices = tx.keeps_rule(
      "only a folder's owner enrolls or removes a device, and none is edited",
      changes_own_devices(before, after, tx.user_id),
    )
    proved require kept_own_devices

    kept_own_files = tx.keeps_rule(
      "only a folder's read-write devices, and its owner's restores, change its files",
      changes_own_files(before, after, tx.user_id),
    )
    proved require kept_own_files

    kept_rising = tx.keeps_rule(
      "a folder's version goes up when its files change, and never down",
      raises_versions(before, after),
    )
    proved require kept_rising

    kept_versions = tx.keeps_rule(
      "an offered version keeps its files",
      records_changes(before, after) and leaves_the_past(before, after),
    )
    proved require kept_versions

    tx.guard_rule("an offered version keeps its bytes", keeps_offered_bytes(before, after))

    tx.guard_rule(
      "only an owner and their read-write devices change their history",
      changes_own_history(before, after, tx.user_id),
    )

    tx.guard_rule(
      "an owner's history is within its limits after each commit",
      fits_after_commits(before, after, limits),
    )

    tx.guard_rule(
      "no commit makes a folder forget those of its latest commits that together are small",
      spares_small_histories(before, after, limits),
    )

    kept_own_records = tx.keeps_rule(
      "only a device changes the records of its syncs",
      changes_own_records(before, after, tx.user_id),
    )
    proved require kept_own_records

    kept_shares = tx.keeps_rule(
      "a device that gets a plan holds a share of its owner's paths until it's removed",
      gives_plans_shares(before, after),
    )
    proved require kept_shares

    tx.guard_rule(
      "an owner's shares never grow past the quota",
      is_first_count(before, after) or shares_grow_within(before, after, limits),
    )

    tx.guard_rule(
      "an owner's stored bytes never grow past the quota",
      is_first_count(before, after) or bytes_grow_within(before, after, limits),
    )

    kept_listed_bytes = tx.keeps_rule(
      "an upload's bytes are the ones that were listed",
      keeps_listed_bytes(before, after),
    )
    proved require kept_listed_bytes
  }
}

inline fn changes_own_folders(before: State, after: State, user_id: Str) -> Bool {
  after.folders.all_changes(
    before.folders,
    (_, old_folder, new_folder) => match (old_folder, new_folder) {
      (some(folder), none) | (none, some(folder)) => folder.owner == user_id
      else => old_folder?.owner == new_folder?.owner
    },
  )
}

fn State.has_few_folders(self, owner: Str) -> Bool {
  @folders.count_by(it => it.owner, owner) <= max_folders
}

inline fn changes_own_devices(before: State, after: State, user_id: Str) -> Bool {
  after.devices.all_changes(
    before.devices,
    (_, old_device, new_device) => match (old_device, new_device) {
      (some(device), none) | (none, some(device)) => before.is_owner(user_id, device.folder)
      else => old_device == new_device
    },
  )
}

// Once the owner has removed a folder, anyone may clear away its files.
inline fn changes_own_files(before: State, after: State, user_id: Str) -> Bool {
  after.files.all_changes(before.files, ((folder, _), _, file) => {
    if after.folders.has(folder) {
      before.is_writer(user_id, folder)
        or (before.is_owner(user_id, folder) and after.was_restored(folder))
    } else {
      file is none
    }
  })
}

fn State.is_writer(self, user_id: Str, folder: Str) -> Bool {
  device_id(user_id) is some(id)
    and @devices.get(id) is some(device)
    and device.folder == folder
    and device.access is :read_write
}

// Whether the folder's latest commit is a restore.
fn State.was_restored(self, id: Str) -> Bool {
  @folders.get(id) is some(folder)
    and @history.commits.get((id, folder.version)) is some(commit)
    and commit.by is none
}

// A plan relies on this to tell that the files are still the ones that it saw.
inline fn raises_versions(before: State, after: State) -> Bool {
  after.files.all_changes(before.files, ((id, _), _, _) => {
    folder = after.folders.get(id) else return true
    before.folders.get(id) is some(earlier) and folder.version > earlier.version
  })
    and after.folders.all_changes(before.folders, (_, old_folder, new_folder) => {
      not (old_folder is some(earlier)
        and new_folder is some(folder)
        and folder.version < earlier.version)
    })
}

inline fn changes_own_records(before: State, after: State, user_id: Str) -> Bool {
  after.agreed.all_changes(before.agreed, ((id, _), _, row) => {
    after.may_edit_record(user_id, id, is_removal: row is none)
  })
    and after.deferred.all_changes(before.deferred, ((id, _), _, row) => {
      after.may_edit_record(user_id, id, is_removal: row is none)
    })
    and after.plans.all_changes(before.plans, (id, _, row) => {
      after.may_edit_record(user_id, id, is_removal: row is none)
    })
    and after.shares.all_changes(before.shares, (id, _, row) => {
      is_first_count(before, after) or after.may_edit_record(user_id, id, is_removal: row is none)
    })
    and after.uploads.all_changes(before.uploads, ((id, _), _, row) => {
      after.may_edit_record(user_id, id, is_removal: row is none)
    })
}

// Anyone may clear away the records of a device that has been removed.
fn State.may_edit_record(self, user_id: Str, device: Str, is_removal: Bool) -> Bool {
  if @devices.has(device) { device_id(user_id) == device } else { is_removal }
}

// Whether each new plan's device has a share, which is its folder's owner's and goes only with it.
inline fn gives_plans_shares(before: State, after: State) -> Bool {
  after.plans.all_changes(before.plans, (id, old_row, new_row) => {
    new_row is none or new_row?.plan.id == old_row?.plan.id or after.shares.has(id)
  })
    and after.shares.all_changes(before.shares, (id, _, row) => {
      share = row else return not after.devices.has(id)
      after.devices.get(id) is some(device) and after.is_owner(share.owner, device.folder)
    })
    and after.devices.all_changes(before.devices, (id, _, row) => {
      row is not none or not after.shares.has(id)
    })
}

fn shares_grow_within(before: State, after: State, limits: Quotas) -> Bool {
  after.shares.all_changes(before.shares, (_, old_share, new_share) => {
    share = new_share else return true
    share.paths <= (old_share?.paths else 0) or after.total_shares(share.owner) <= limits.paths
  })
}

fn bytes_grow_within(before: State, after: State, limits: Quotas) -> Bool {
  after.folders.all_changes(before.folders, (_, old_folder, new_folder) => {
    folder = new_folder else return true
    folder.bytes <= (old_folder?.bytes else 0) or after.total_bytes(folder.owner) <= limits.bytes
  })
}

inline fn keeps_listed_bytes(before: State, after: State) -> Bool {
  after.uploads.all_changes(before.uploads, ((_, sha256), _, row) => {
    upload = row else return true
    bytes = upload.bytes else return true
    bytes.sha256 == sha256 and content_of(bytes) == upload.content
  })
}
