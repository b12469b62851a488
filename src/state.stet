// The stored data: its tables and their rows.
part state/readers, state/clearing, state/rules, state/history_rules, state/older_data

import settings
import server/api_keys
import server/attachments
import server/saved_state { Tx }
import server/store
import ./conflict_names { DeviceName }
import ./history { History }
import ./listings { Change, Content, Listing }
import ./planner { Access }
import ./quotas { Quotas }

pub type FolderName = Text where 1 <= it.char_count() <= 100

// `version` counts the commits. In `bytes`, files that have the same content count once.
pub data Folder { owner: Text, name: FolderName, version: Int = 0, bytes: Size = 0 }
pub data FolderIndexes { owner: store.Index<Text> }

pub FolderIndexes is store.Indexes<Text, Folder> {
  fn add_keys(edit self, _id: Text, folder: Folder) {
    @owner.add_amount(folder.owner, folder.bytes)
  }
}

pub data Device { folder: Text, name: DeviceName, access: Access }
pub data DeviceIndexes { folder: store.Index<Text> }

pub DeviceIndexes is store.Indexes<Text, Device> {
  fn add_keys(edit self, _id: Text, device: Device) { @folder.add(device.folder) }
}

pub data StoredFile { bytes: attachments.File }
pub data FileIndexes { checksum: store.Index<(Text, Text)> }

pub FileIndexes is store.Indexes<(Text, Text), StoredFile> {
  fn add_keys(edit self, key: (Text, Text), file: StoredFile) {
    @checksum.add((key.0, file.bytes.sha256))
  }
}

// The library measured these as the bytes arrived, so they don't rest on a device's word.
pub fn content_of(bytes: attachments.File) -> Content {
  Content { size: bytes.blob.size, sha256: bytes.sha256 }
}

pub spec fn is_content(bytes: attachments.File?, content: Content?) -> Bool {
  match (bytes, content) {
    (some(file), some(listed)) => file.blob.size == listed.size and file.sha256 == listed.sha256
    else => bytes is none and content is none
  }
}

// Content that a plan is to upload. It has its bytes once they've arrived.
pub data Upload { content: Content, bytes: attachments.File? }

pub type Stage = planned | committed | finished

// The two `agreed_at` lists are changes to the device's agreed listing. Each list is emptied once
// it has been applied.
pub data SavedPlan {
  id: Text,
  stage: Stage,
  folder_version: Int,
  stored_changes: List<Change>,
  agreed_at_commit: List<Change>,
  agreed_at_finish: List<Change>,
  freed_bytes: Size = 0,  // By the commit, if the folder is still at that version.
}

// A plan can take 40 MB, and `State.rules` reads each row that's removed. It's frozen so that this
// makes no copy, for which there's no room once memory is full.
pub data PlanRow { plan: Frozen<SavedPlan> }

pub PlanRow is store.Row {
  version = 2
  fn upgrade(take old: SavedPlan) -> PlanRow { PlanRow(old) }
}

pub fn PlanRow.new(take plan: SavedPlan) -> PlanRow { PlanRow { plan: Frozen.of(plan) } }

// A deferred change (agreement.stet): what its plan found at a path, and was to leave there.
pub data Deferred { before: Content?, after: Content? }

// How much of its owner's quota of paths a device holds. That bounds the memory that it takes.
// state/older_data.stet explains `lacks_own_work`.
pub data Share { owner: Text, paths: Size, lacks_own_work: Bool = false }
pub data ShareIndexes { owner: store.Index<Text> }

pub ShareIndexes is store.Indexes<Text, Share> {
  fn add_keys(edit self, _id: Text, share: Share) { @owner.add_amount(share.owner, share.paths) }
}

// A folder or a device that has been removed, or a folder that has forgotten commits. There can be
// too many of their rows for one change, so they're swept away afterward.
pub data Leftovers { due: Moment }
pub data LeftoverIndexes { due: store.Due }

pub LeftoverIndexes is store.Indexes<Text, Leftovers> {
  fn add_keys(edit self, _id: Text, leftovers: Leftovers) { @due.add(leftovers.due) }
}

pub type State {
  pub folders: store.Table<Text, Folder, store.InMemory, FolderIndexes> = store.Table(),

  // A device's id is that of its API key, and the key's team is the folder.
  pub devices: store.Table<Text, Device, store.InMemory, DeviceIndexes> = store.Table(),

  // By folder id and path.
  pub files: store.Table<(Text, Text), StoredFile, store.InMemory, FileIndexes> = store.Table(),

  pub history: History = History(),

  // Each device's last agreed listing, by device id and path.
  pub agreed: store.Table<(Text, Text), Content> = store.Table(),

  // By device id and path. These are the deferred changes of plans that have been replaced. The
  // latest plan's are still in its `agreed_at_finish`.
  pub deferred: store.Table<(Text, Text), Deferred> = store.Table(),

  // Each device's latest plan.
  pub plans: store.Table<Text, PlanRow> = store.Table(),

  // By device id. A device has one once it has a plan.
  pub shares: store.Table<Text, Share, store.InMemory, ShareIndexes> = store.Table(),

  // The uploads of each plan that isn't committed, by device id and checksum.
  pub uploads: store.Table<(Text, Text), Upload> = store.Table(),

  // By the id of the folder or the device.
  pub leftovers: store.Table<Text, Leftovers, store.InMemory, LeftoverIndexes> = store.Table(),

  // See state/older_data.stet.
  pub readonly is_usage_counted: Bool = false,
}

pub State is store.Tables

pub fn State.new() -> State { State {} }

pub const database = saved_state.Database<State>.new()

// The library names a key's caller "key:" and the key's id.
pub fn device_id(user_id: Str) -> Str? { user_id.strip_prefix("key:") }
