// An owner's routes for the devices that sync a folder.
import error
import json { Json }
import server/account
import server/api_keys
import server/http { Created, Reply, Request, Response, SignedIn }
import server/members
import server/verbs { Verbs }
import ./access
import ./conflict_names { DeviceName }
import ./planner { Access }
import ./removals
import ./state { database, Device }

const max_devices_per_folder = 20

pub fn add_routes(edit router: http.Router<Text>) {
  router.with(members.slow, group => group.write("POST /folders/:id/devices", enroll))
  router.read("GET /folders/:id/devices", list)
  router.write("DELETE /folders/:id/devices/:device", remove)
}

data NewDevice is Json { name: DeviceName, access: Access, password: account.Password? }
data DeviceView is Json { id: Text, name: Text, access: Access }
data DeviceList is Json { devices: List<DeviceView> }

fn view(id: Str, device: Device) -> DeviceView {
  DeviceView { id, name: device.name, access: device.access }
}

// The library adds the device's key to the response. That outlasts the owner's session, so ten
// minutes after logging in they have to send their password.
fn enroll(caller: SignedIn<Text>, request: Request, id: Str, new: NewDevice) -> Response {
  // This is checked first too, or the limit on keys would tell a stranger about the folder.
  _ = access.own_folder(database.state(), caller.id, id)
  api_keys.create(
    request,
    caller,
    new.password,
    new.name,
    database,
    password_grace: 600s,
    (state, tx, key) => {
      folder = access.own_folder(state, tx.user_id, id)
      device = Device { folder: folder.id, name: new.name, access: new.access }
      state.devices.insert(key.id, device)
      Created(view(key.id, device)).respond()
    },
    rights: :team(id),
    max_keys: max_devices_per_folder,
  )
}

fn list(caller: SignedIn<Text>, request: Request, id: Str) -> DeviceList {
  database.read(request, state => {
    folder = access.own_folder(state, caller.id, id)
    rows = state.devices.all_with_key(it => it.folder, folder.id).to_list()
    DeviceList { devices: rows.map(((device_id, device)) => view(device_id, device)) }
  })
}

fn remove(caller: SignedIn<Text>, request: Request, id: Str, device: Str) -> Response {
  removals.write(request, caller, (state, tx) => {
    folder = access.own_folder(state, tx.user_id, id)
    if state.devices.get(device)?.folder != folder.id { fail error.new(404) }
    api_keys.revoke(edit tx, :team(folder.id), device)
    state.remove_device(tx, device)
  })
}
