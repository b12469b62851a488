// The stored data, and the rules that every change to it has to pass.
part state_history

import settings
import server/api_keys
import server/attachments
import server/saved_state { Tx }
import server/store
import ./conflict_names { DeviceName }
import ./history { History }
import ./listings { Change, Content, Listing }
import ./planner { Access }
import ./quotas { Quotas }

const max_folders = 20

// For each table. A sweep of the longest paths has to fit in the few megabytes that a task gets
// once memory is full.
const rows_per_sweep = 250

pub type FolderName = Text where 1 <= it.char_count() <= 100

// `version` counts the commits. In `bytes`, files that have the same content count once.
pub data Folder { owner: Text, name: FolderName, version: Int = 0, bytes: Size = 0 }
pub data FolderIndexes { owner: store.Index<Text> }

pub FolderIndexes is store.Indexes<Text, Folder> {
  fn add_keys(edit self, _id: Text, folder: Folder) {
    @owner.add_amount(folder.owner, folder.bytes)
  }
}

pub data Device { folder: Text, name: DeviceName, access: Access }
pub data DeviceIndexes { folder: store.Index<Text> }

pub DeviceIndexes is store.Indexes<Text, Device> {
  fn add_keys(edit self, _id: Text, device: Device) { @folder.add(device.folder) }
}

pub data StoredFile { bytes: attachments.File }
pub data FileIndexes { checksum: store.Index<(Text, Text)> }

pub FileIndexes is store.Indexes<(Text, Text), StoredFile> {
  fn add_keys(edit self, key: (Text, Text), file: StoredFile) {
    @checksum.add((key.0, file.bytes.sha256))
  }
}

// The library measured these as the bytes arrived, so they don't rest on a device's word.
pub fn content_of(bytes: attachments.File) -> Content {
  Content { size: bytes.blob.size, sha256: bytes.sha256 }
}

pub spec fn is_content(bytes: attachments.File?, content: Content?) -> Bool {
  match (bytes, content) {
    (some(file), some(listed)) => file.blob.size == listed.size and file.sha256 == listed.sha256
    else => bytes is none and content is none
  }
}

// Content that a plan is to upload. It has its bytes once they've arrived.
pub data Upload { content: Content, bytes: attachments.File? }

pub type Stage = planned | committed | finished

// The two `agreed_at` lists are changes to the device's agreed listing. Each list is emptied once
// it has been applied.
pub data SavedPlan {
  id: Text,
  stage: Stage,
  folder_version: Int,
  stored_changes: List<Change>,
  agreed_at_commit: List<Change>,
  agreed_at_finish: List<Change>,
  freed_bytes: Size = 0,  // By the commit, if the folder is still at that version.
}

// A plan can take 40 MB, and `State.rules` reads each row that's removed. It's frozen so that this
// makes no copy, for which there's no room once memory is full.
pub data PlanRow { plan: Frozen<SavedPlan> }

pub PlanRow is store.Row {
  version = 2
  fn upgrade(take old: SavedPlan) -> PlanRow { PlanRow(old) }
}

pub fn PlanRow.new(take plan: SavedPlan) -> PlanRow { PlanRow { plan: Frozen.of(plan) } }

// What a cut-off plan found at a path, and was to leave there.
pub data Deferred { before: Content?, after: Content? }

// How much of its owner's quota of paths a device holds. That bounds the memory that it takes.
// `lacks_own_work` is for a read-only device whose share came from `State.count_usage`.
pub data Share { owner: Text, paths: Size, lacks_own_work: Bool = false }
pub data ShareIndexes { owner: store.Index<Text> }

pub ShareIndexes is store.Indexes<Text, Share> {
  fn add_keys(edit self, _id: Text, share: Share) { @owner.add_amount(share.owner, share.paths) }
}

// A folder or a device that has been removed, or a folder that has forgotten commits. There can be
// too many of their rows for one change, so they're swept away afterward.
pub data Leftovers { due: Moment }
pub data LeftoverIndexes { due: store.Due }

pub LeftoverIndexes is store.Indexes<Text, Leftovers> {
  fn add_keys(edit self, _id: Text, leftovers: Leftovers) { @due.add(leftovers.due) }
}

pub type State {
  pub folders: store.Table<Text, Folder, store.InMemory, FolderIndexes> = store.Table(),

  // A device's id is that of its API key, and the key's team is the folder.
  pub devices: store.Table<Text, Device, store.InMemory, DeviceIndexes> = store.Table(),

  // By folder id and path.
  pub files: store.Table<(Text, Text), StoredFile, store.InMemory, FileIndexes> = store.Table(),

  pub history: History = History(),

  // Each device's last agreed listing, by device id and path.
  pub agreed: store.Table<(Text, Text), Content> = store.Table(),

  // By device id and path, for paths that the device has skipped since a plan was cut off. Only a
  // listing that doesn't skip one can show whether its step was taken.
  pub deferred: store.Table<(Text, Text), Deferred> = store.Table(),

  // Each device's latest plan.
  pub plans: store.Table<Text, PlanRow> = store.Table(),

  // By device id. A device has one once it has a plan.
  pub shares: store.Table<Text, Share, store.InMemory, ShareIndexes> = store.Table(),

  // The uploads of each plan that isn't committed, by device id and checksum.
  pub uploads: store.Table<(Text, Text), Upload> = store.Table(),

  // By the id of the folder or the device.
  pub leftovers: store.Table<Text, Leftovers, store.InMemory, LeftoverIndexes> = store.Table(),

  // This is false of data that was saved before there were shares, or counts of folders' bytes.
  pub readonly is_usage_counted: Bool = false,
}

pub State is store.Tables

pub fn State.new() -> State { State {} }

pub const database = saved_state.Database<State>.new()

// The library names a key's caller "key:" and the key's id.
pub fn device_id(user_id: Str) -> Str? { user_id.strip_prefix("key:") }

pub fn State.folder(self, id: Str) -> Folder {
  @folders.get(id) else panic("a device outlived its folder")
}

// The earliest version that the folder still offers.
pub fn State.oldest(self, folder: Str) -> Int {
  @history.spans.get(folder)?.oldest else @folder(folder).version
}

pub fn State.total_shares(self, owner: Str) -> Size { @shares.sum_by(it => it.owner, owner) }

// This leaves out uploads that aren't committed.
pub fn State.total_bytes(self, owner: Str) -> Size { @folders.sum_by(it => it.owner, owner) }

pub fn State.content_at(self, folder: Str, path: Str) -> Content? {
  @files.get((folder, path)).map(file => content_of(file.bytes))
}

pub spec fn State.plan_of(self, device: Str) -> SavedPlan? { @plans.row(device)?.plan.value }

pub spec fn State.bytes_at(self, folder: Str, path: Str) -> attachments.File? {
  @files.row((folder, path))?.bytes
}

// Whether the folder has just these files.
pub spec fn State.stores(self, folder: Str, listing: Listing) -> Bool {
  every path: Text { is_content(@bytes_at(folder, path), listing.get(path)) }
}

// Whether this is the device's recorded listing.
pub spec fn State.records(self, device: Str, listing: Listing) -> Bool {
  every path: Text { @agreed.row((device, path)) == listing.get(path) }
}

pub fn State.stored_listing(self, folder: Str) -> Listing {
  claim @stores(folder, result)

  var listing = Listing()
  for row in @files.all().under(folder) {
    invariant every path: Text {
      _rest.rows_left().has((folder, path))
        or is_content(@bytes_at(folder, path), listing.get(path))
    }

    listing[row.key().1] = content_of(row.value().bytes)
  }

  listing
}

// The bytes of any of the folder's files that has this checksum.
pub fn State.stored_bytes(self, folder: Str, sha256: Str) -> attachments.File? {
  claim if result is some(bytes) {
    bytes.sha256 == sha256 and any path: Text { identical(@bytes_at(folder, path), result) }
  }

  claim every path: Text {
    if @bytes_at(folder, path)?.sha256 == sha256 { result is not none }
  }

  holders = @files.all_with_key(it => it.checksum, (folder, sha256)).limit(1).values()
  holders.first()?.bytes
}

pub fn State.agreed_listing(self, device: Str) -> Listing {
  claim @records(device, result)

  var listing = Listing()
  for row in @agreed.all().under(device) {
    invariant every path: Text {
      _rest.rows_left().has((device, path)) or @agreed.row((device, path)) == listing.get(path)
    }

    listing[row.key().1] = row.value()
  }

  listing
}

pub spec fn State.defers(self, device: Str, change: Change) -> Bool {
  @deferred.row((device, change.path)) == Deferred { before: change.before, after: change.after }
}

pub fn State.deferred_changes(self, device: Str) -> List<Change> {
  claim every change: Change { result.has(change) == @defers(device, change) }

  var changes = List<Change>()
  for row in @deferred.all().under(device) {
    invariant every change in changes { @defers(device, change) }
    invariant every change: Change {
      if @defers(device, change) {
        _rest.rows_left().has((device, change.path)) or changes.has(change)
      }
    }

    Deferred { before, after } = row.value()
    changes.push(Change { path: row.key().1, before, after })
  }

  changes
}

// Works out each folder's bytes and each device's share from their rows. It's done once, at
// startup.
pub fn State.count_usage(edit self) {
  if @is_usage_counted { return }

  for (id, folder) in @folders.all().to_list() {
    bytes = Set.of(@stored_listing(id).values()).keys().sum(content => content.size)
    @folders.put(id, Folder { ..folder, bytes })
  }

  for (id, device) in @devices.all().to_list() {
    if @shares.has(id) { continue }
    paths = @paths_on_record(id) else continue
    owner = @folder(device.folder).owner
    lacks_own_work = device.access is :read_only
    @shares.put(id, Share { owner, paths: quotas.weight(paths.keys()), lacks_own_work })
  }

  @is_usage_counted = true
}

// Every path that's kept for a device, or none if it has submitted nothing.
pub fn State.paths_on_record(self, device: Str) -> Set<Text>? {
  plan = try @plans.get(device)?.plan
  changes =
    plan.stored_changes + plan.agreed_at_commit + plan.agreed_at_finish + @deferred_changes(device)
  Set.of(@agreed_listing(device).keys() + changes.map(change => change.path))
}

pub fn State.remove_device(edit self, tx: Tx, id: Str) {
  @devices.remove(id)
  @plans.remove(id)
  @shares.remove(id)
  @leftovers.put(id, Leftovers { due: tx.now })
}

pub fn State.remove_folder(edit self, edit tx: Tx, id: Str) {
  @folders.remove(id)
  @history.forget_all(id)
  @leftovers.put(id, Leftovers { due: tx.now })
  api_keys.revoke_team_keys(edit tx, id)
  for device in @devices.all_with_key(it => it.folder, id).keys() { @remove_device(tx, device) }
}

pub fn State.forget_history(edit self, tx: Tx, folder: Str) {
  // A full server may refuse a change that only adds a row.
  if not @history.spans.has(folder) { return }

  @history.forget_all(folder)
  @leftovers.put(folder, Leftovers { due: tx.now })
}

// Removes some of the rows that a folder, a device or forgotten commits left behind. A file's bytes
// go with its last row.
pub fn State.sweep(edit self, edit tx: Tx, id: Str) {
  if @devices.has(id) { panic("a device that's enrolled has no leftovers") }
  tx.allow_when_full()

  removed = if @folders.has(id) {
    @history.sweep(id, @oldest(id), rows_per_sweep)
  } else {
    @files.remove_range(:under(id), rows_per_sweep).size
      + @history.sweep(id, Int.max_value(), rows_per_sweep)
      + @agreed.remove_range(:under(id), rows_per_sweep).size
      + @deferred.remove_range(:under(id), rows_per_sweep).size
      + @uploads.remove_range(:under(id), rows_per_sweep).size
  }

  if removed == 0 {
    @leftovers.remove(id)
  } else {
    @leftovers.put(id, Leftovers { due: tx.now + 1ms })
  }
}

// Deletes a removed member's data. The change has to be made as that member.
pub fn State.remove_member(edit self, edit tx: Tx, _member_id: Str) {
  for id in @folders.all_with_key(it => it.owner, tx.user_id).keys() {
    invariant every device: Text {
      @shares.row(device) is none or identical(@shares.row(device), (old self).shares.row(device))
    }

    invariant every folder: Text {
      @history.spans.row(folder) is none
        or identical(@history.spans.row(folder), (old self).history.spans.row(folder))
    }

    @remove_folder(edit tx, id)
  }
}

pub fn State.is_owner(self, user_id: Str, folder: Str) -> Bool {
  @folders.get(folder)?.owner == user_id
}

fn State.is_writer(self, user_id: Str, folder: Str) -> Bool {
  device_id(user_id) is some(id)
    and @devices.get(id) is some(device)
    and device.folder == folder
    and device.access is :read_write
}

// Whether the folder's latest commit is a restore.
fn State.was_restored(self, id: Str) -> Bool {
  @folders.get(id) is some(folder)
    and @history.commits.get((id, folder.version)) is some(commit)
    and commit.by is none
}

// Anyone may clear away the records of a device that has been removed.
fn State.may_edit_record(self, user_id: Str, device: Str, is_removal: Bool) -> Bool {
  if @devices.has(device) { device_id(user_id) == device } else { is_removal }
}

// Whether all that changed is folders' counts of bytes, and shares for devices that had none.
fn only_records_usage(before: State, after: State) -> Bool {
  // A new table won't compile until it's listed here.
  State {
    folders,
    devices,
    files,
    history,
    agreed,
    deferred,
    plans,
    shares,
    uploads,
    leftovers,
    is_usage_counted: _,
  } = after

  folders.all_changes(before.folders, (_, old_folder, new_folder) => {
    old_folder is some(earlier)
      and new_folder is some(folder)
      and folder == Folder { ..earlier, bytes: folder.bytes }
  })
    and shares.all_old_rows(before.shares, _ => false)
    and devices.all_changes(before.devices, (_, _, _) => false)
    and files.all_changes(before.files, (_, _, _) => false)
    and history.is_unchanged_since(before.history)
    and agreed.all_changes(before.agreed, (_, _, _) => false)
    and deferred.all_changes(before.deferred, (_, _, _) => false)
    and plans.all_changes(before.plans, (_, _, _) => false)
    and uploads.all_changes(before.uploads, (_, _, _) => false)
    and leftovers.all_changes(before.leftovers, (_, _, _) => false)
}

pub State is saved_state.Stored {
  keeps_members = true
  keeps_files = true

  fn rules(before: State, after: State, edit tx: Tx) {
    // A new table won't compile until it's listed here.
    State {
      folders,
      devices,
      files,
      history: _,
      agreed,
      deferred,
      plans,
      shares,
      uploads,
      leftovers: _,
      is_usage_counted,
    } = after

    limits = settings.Given<Quotas>.get()

    // `count_usage` has no caller, and records what's there already, even if that's over a quota.
    is_first_count = is_usage_counted != before.is_usage_counted
    kept_first_count = tx.keeps_rule(
      "older data is counted once, and that only records shares and bytes",
      not is_first_count or (is_usage_counted and only_records_usage(before, after)),
    )
    proved require kept_first_count

    own_folders = folders.all_changes(
      before.folders,
      (_, old_folder, new_folder) => match (old_folder, new_folder) {
        (some(folder), none) | (none, some(folder)) => folder.owner == tx.user_id
        else => old_folder?.owner == new_folder?.owner
      },
    )

    kept_own_folders = tx.keeps_rule(
      "only its owner adds or removes a folder, and it never changes hands",
      own_folders,
    )
    proved require kept_own_folders

    tx.guard_rule(
      "an owner's folders are within the quota",
      folders.count_by(it => it.owner, tx.user_id) <= max_folders,
      message: "You have too many folders.",
    )

    by_owner = devices.all_changes(
      before.devices,
      (_, old_device, new_device) => match (old_device, new_device) {
        (some(device), none) | (none, some(device)) => before.is_owner(tx.user_id, device.folder)
        else => old_device == new_device
      },
    )

    kept_by_owner = tx.keeps_rule(
      "only a folder's owner enrolls or removes a device, and none is edited",
      by_owner,
    )
    proved require kept_by_owner

    // Once the owner has removed a folder, anyone may clear away its files.
    by_writer = files.all_changes(before.files, ((folder, _), _, file) => {
      if folders.has(folder) {
        before.is_writer(tx.user_id, folder)
          or (before.is_owner(tx.user_id, folder) and after.was_restored(folder))
      } else {
        file is none
      }
    })

    kept_by_writer = tx.keeps_rule(
      "only a folder's read-write devices, and its owner's restores, change its files",
      by_writer,
    )
    proved require kept_by_writer

    // A plan relies on this to tell that the files are still the ones that it saw.
    is_counted = files.all_changes(before.files, ((id, _), _, _) => {
      folder = folders.get(id) else return true
      before.folders.get(id) is some(earlier) and folder.version > earlier.version
    })
      and folders.all_changes(before.folders, (_, old_folder, new_folder) => {
        not (old_folder is some(earlier)
          and new_folder is some(folder)
          and folder.version < earlier.version)
      })

    kept_counted =
      tx.keeps_rule("a folder's version goes up when its files change, and never down", is_counted)
    proved require kept_counted

    kept_versions = tx.keeps_rule(
      "an offered version keeps its files",
      records_changes(before, after) and leaves_the_past(before, after),
    )
    proved require kept_versions

    tx.guard_rule("an offered version keeps its bytes", keeps_offered_bytes(before, after))

    tx.guard_rule(
      "only an owner and their read-write devices change their history",
      changes_own_history(before, after, tx.user_id),
    )

    tx.guard_rule(
      "an owner's history is within its limits after each commit",
      fits_after_commits(before, after, limits),
    )

    tx.guard_rule(
      "no commit makes a folder forget those of its latest commits that together are small",
      spares_small_histories(before, after, limits),
    )

    own_records = agreed.all_changes(before.agreed, ((id, _), _, row) => {
      after.may_edit_record(tx.user_id, id, is_removal: row is none)
    })
      and deferred.all_changes(before.deferred, ((id, _), _, row) => {
        after.may_edit_record(tx.user_id, id, is_removal: row is none)
      })
      and plans.all_changes(before.plans, (id, _, row) => {
        after.may_edit_record(tx.user_id, id, is_removal: row is none)
      })
      and shares.all_changes(before.shares, (id, _, row) => {
        is_first_count or after.may_edit_record(tx.user_id, id, is_removal: row is none)
      })
      and uploads.all_changes(before.uploads, ((id, _), _, row) => {
        after.may_edit_record(tx.user_id, id, is_removal: row is none)
      })

    kept_own_records = tx.keeps_rule("only a device changes the records of its syncs", own_records)
    proved require kept_own_records

    have_shares = plans.all_changes(before.plans, (id, old_row, new_row) => {
      new_row is none or new_row?.plan.id == old_row?.plan.id or shares.has(id)
    })
      and shares.all_changes(before.shares, (id, _, row) => {
        share = row else return not devices.has(id)
        devices.get(id) is some(device) and after.is_owner(share.owner, device.folder)
      })
      and devices.all_changes(before.devices, (id, _, row) => row is not none or not shares.has(id))

    kept_shares = tx.keeps_rule(
      "a device that gets a plan holds a share of its owner's paths until it's removed",
      have_shares,
    )
    proved require kept_shares

    few_paths = shares.all_changes(before.shares, (_, old_share, new_share) => {
      share = new_share else return true
      share.paths <= (old_share?.paths else 0) or after.total_shares(share.owner) <= limits.paths
    })

    tx.guard_rule("an owner's shares never grow past the quota", is_first_count or few_paths)

    few_bytes = folders.all_changes(before.folders, (_, old_folder, new_folder) => {
      folder = new_folder else return true
      folder.bytes <= (old_folder?.bytes else 0) or after.total_bytes(folder.owner) <= limits.bytes
    })

    tx.guard_rule("an owner's stored bytes never grow past the quota", is_first_count or few_bytes)

    true_bytes = uploads.all_changes(before.uploads, ((_, sha256), _, row) => {
      upload = row else return true
      bytes = upload.bytes else return true
      bytes.sha256 == sha256 and content_of(bytes) == upload.content
    })

    kept_true_bytes = tx.keeps_rule("an upload's bytes are the ones that were listed", true_bytes)
    proved require kept_true_bytes
  }
}
