// Who may do what. Handlers find folders and devices only through these functions.
import error
import ./conflict_names { DeviceName }
import ./planner { Access }
import ./state { Device, State, device_id }

// A folder that belongs to the caller. Only this module can make one.
pub check OwnFolder { pub id: Text }

// Someone else's folder gets 404, as if it didn't exist.
pub fn own_folder(state: State, user_id: Str, id: Str) -> OwnFolder {
  if not state.is_owner(user_id, id) { fail error.new(404) }
  OwnFolder { id }
}

// A version that one of the caller's folders still offers.
pub check OwnVersion { pub folder: Text, pub number: Int }

pub fn own_version(state: State, user_id: Str, id: Str, number: Int) -> OwnVersion {
  folder = own_folder(state, user_id, id).id
  if not (state.oldest(folder) <= number <= state.folder(folder).version) {
    fail error.new(404, "The folder doesn't offer that version.", code: "no_such_version")
  }

  OwnVersion { folder, number }
}

// The device that's calling.
pub check Enrolled { pub id: Text, pub folder: Text, pub name: DeviceName, pub access: Access }

pub fn device(state: State, user_id: Str) -> Enrolled {
  id = device_id(user_id) else fail error.new(401)
  Device { folder, name, access } = state.devices.get(id) else fail error.new(401)
  Enrolled { id, folder, name, access }
}

// A calling device that may change its folder.
pub check Writer { pub device: Enrolled }

pub fn writer(state: State, user_id: Str) -> Writer {
  caller = device(state, user_id)
  if caller.access is :read_only {
    fail error.new(403, "This device is read-only.", code: "read_only")
  }

  Writer { device: caller }
}
