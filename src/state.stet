// The stored data, and the rules that every change to it has to pass.
import server/api_keys
import server/saved_state { Tx }
import server/store
import ./conflict_names { DeviceName }
import ./planner { Access }

const max_folders = 20

pub type FolderName = Text where 1 <= it.char_count() <= 100
pub data Folder { name: FolderName }

pub data Device { owner: Text, folder: Text, name: DeviceName, access: Access }
pub data DeviceIndexes { folder: store.Index<Text> }

pub DeviceIndexes is store.Indexes<Text, Device> {
  fn add_keys(edit self, _id: Text, device: Device) { @folder.add(device.folder) }
}

pub type State {
  // By owner and folder id.
  pub folders: store.Table<(Text, Text), Folder> = store.Table(),

  // A device's id is that of its API key, and the key's team is the folder.
  pub devices: store.Table<Text, Device, store.InMemory, DeviceIndexes> = store.Table(),
}

pub State is store.Tables

pub const database = saved_state.Database<State>.new()

pub fn State.remove_device(edit self, id: Str) { @devices.remove(id) }

// Removes one of the folders of the user that the change is for, and its devices.
pub fn State.remove_folder(edit self, edit tx: Tx, id: Str) {
  @folders.remove((tx.user_id, id))
  api_keys.revoke_team_keys(edit tx, id)
  for device in @devices.all_with_key(it => it.folder, id).keys() { @remove_device(device) }
}

// Deletes a removed member's data. The library calls it as that member.
pub fn State.remove_member(edit self, edit tx: Tx, _member_id: Str) {
  for (_, id) in @folders.all().under(tx.user_id).keys() { @remove_folder(edit tx, id) }
}

pub State is saved_state.Stored {
  keeps_members = true

  fn rules(before: State, after: State, edit tx: Tx) {
    // A new table won't compile until it's listed here.
    State { folders, devices } = after

    own_folders = folders.all_changes(before.folders, ((owner, _), _, _) => owner == tx.user_id)
    tx.guard_rule("only its owner adds or removes a folder", own_folders)

    tx.guard_rule(
      "an owner's folders are within the quota",
      folders.count_under(tx.user_id) <= max_folders,
      message: "You have too many folders.",
    )

    by_owner = devices.all_changes(
      before.devices,
      (_, old_device, new_device) => match (old_device, new_device) {
        (none, some(added)) =>
          added.owner == tx.user_id and folders.has((added.owner, added.folder))
        (some(removed), none) => removed.owner == tx.user_id
        else => old_device == new_device
      },
    )

    tx.guard_rule("only a folder's owner enrolls or removes a device, and none is edited", by_owner)
  }
}
