// Plays random syncs of one owner's devices at small limits, and works out from NOTES.md and
// README.md alone which of their requests have to be refused.
import random
import server/scenarios { TestClient, start, wait }
import ./clients { add_folder, is_forbidden, sign_up }
import ./fake_devices { FakeDevice, Plan, enroll, plan_in }
import ../listings { Content, Listing }
import ../samples { bytes_in, contents }

// A path of 200 bytes counts once, and one of 201 counts twice. So does the conflict copy of
// either.
const paths: List<Text> = ["a", "b", "c", "d".repeat(200), "e".repeat(201)]
const texts: List<Text> = ["", "1", "22", "333", "4444", "55555"]

data Folder { address: Text, stored: Listing = Map(), commits: Int = 0 }

data Device {
  folder: Int,
  access: Text,
  fake: FakeDevice,
  share: Int = 0,
  plan: Plan = Plan { id: "", steps: [] },
  steps_taken: Int = 0,
  commits_seen: Int = 0,
  uploaded: Set<Content> = Set(),
  // The skipped paths at which it had a file when it last synced them.
  skipped_files: List<Text> = [],
}

type Model {
  rng: random.Rng,
  owner: TestClient,
  folders: List<Folder> = [],
  devices: List<Device> = [],
  max_paths: Int = 0,
  max_bytes: Int = 0,
}

fn weight(names: [Text]) -> Int { Set.of(names).keys().sum(path => (path.size + 199) / 200) }

fn Model.total(self) -> Int { @devices.sum(device => device.share) }

fn Model.has_room(self, device: Device, share: Int) -> Bool {
  share <= device.share or @total() - device.share + share <= @max_paths
}

fn Model.stored_bytes(self) -> Int { @folders.sum(folder => bytes_in(contents(folder.stored))) }

fn Model.is_stale(self, device: Device) -> Bool {
  device.commits_seen != @folders[device.folder].commits
}

fn Model.after_commit(self, device: Device) -> Listing {
  var files = copy @folders[device.folder].stored
  for step in device.plan.steps { samples.carry_out_stored(edit files, step) }
  files
}

fn Model.may_upload(self, device: Device, content: Content) -> Bool {
  if content.size == 0 or device.uploaded.has(content) { return true }
  var freed = 0
  if not @is_stale(device) {
    freed =
      bytes_in(contents(@folders[device.folder].stored).difference(contents(@after_commit(device))))
  }

  total = @stored_bytes() + @devices.sum(other => bytes_in(other.uploaded)) + content.size
  total <= @max_bytes + freed and total <= 2 * @max_bytes
}

fn Model.new_device(self, folder: Int, access: Str) -> Device {
  Device { folder, access, fake: enroll(@owner, @folders[folder].address, "pc", access) }
}

// The limits may be lowered to less than the owner has.
fn Model.restart(edit self) {
  @max_paths = 4 + @rng.below(20)
  @max_bytes = 3 + @rng.below(12)
  start(["OWNER_PATHS={@max_paths}", "OWNER_BYTES={@max_bytes}"])
}

fn Model.edit_files(edit self, at: Int) {
  edit fake = @devices[at].fake
  for _ in 0..@rng.below(3) {
    fake.write(paths[@rng.below(paths.size)], texts[@rng.below(texts.size)])
  }

  if @rng.below(2) == 0 and not fake.disk.is_empty() {
    _ = fake.disk.swap_remove(fake.disk.keys()[@rng.below(fake.disk.size)])
  }

  // Its plan may no longer fit its files.
  @devices[at].steps_taken = @devices[at].plan.steps.size
}

// Returns whether the listing was accepted.
fn Model.submit(edit self, at: Int) -> Bool {
  device = copy @devices[at]
  (local, stored) = (copy device.fake.disk, copy @folders[device.folder].stored)
  reply = device.fake.submit()
  if is_forbidden(reply, "too_many_paths") {
    // There's no plan to look at, so allow for a copy of each file that might be in conflict.
    at_odds = local.keys().filter(
      path => stored.has(path) and stored[path] != local[path] and not device.fake.skip.has(path)
    )
    copies = at_odds.map(path => "{path} (conflict)")
    expect not @has_room(
      device,
      weight(local.keys() + stored.keys() + device.skipped_files + copies),
    )
    expect reply.text_at("message").contains("total {@total()} ")
    return false
  }

  expect reply.status() == 201
  plan = plan_in(reply)
  var merged = copy local
  for step in plan.steps { samples.carry_out(edit merged, step) }
  share = weight(local.keys() + stored.keys() + device.skipped_files + merged.keys())
  expect @has_room(device, share)

  var uploaded = copy device.uploaded
  uploaded.retain(content => {
    plan.steps.any(step => step is :upload(upload) and upload.sha256 == content.sha256)
      and not contents(stored).has(content)
  })

  commits_seen = @folders[device.folder].commits
  @devices[at] = Device { ..device, share, plan, steps_taken: 0, commits_seen, uploaded }
  true
}

fn Model.upload(edit self, at: Int, content: Content) -> Bool {
  text = @devices[at].fake.texts[content.sha256]
  reply = @devices[at].fake.upload(text, text)
  if not @may_upload(@devices[at], content) {
    expect is_forbidden(reply, "over_quota")
    return false
  }

  expect reply.status() == 204
  @devices[at].uploaded.add(content)
  true
}

fn Model.commit(edit self, at: Int) -> Bool {
  device = copy @devices[at]
  reply = device.fake.commit(device.plan)
  if @is_stale(device) {
    expect reply.text_at("error") == "stale"
    return false
  }

  files = @after_commit(device)
  growth = bytes_in(contents(files)) - bytes_in(contents(@folders[device.folder].stored))
  if growth > 0 and @stored_bytes() + growth > @max_bytes {
    expect is_forbidden(reply, "over_quota")
    return false
  }

  expect reply.status() == 204
  @folders[device.folder].stored = files
  @folders[device.folder].commits += 1
  @devices[at].uploaded.clear()
  true
}

// Returns false if the device has no more steps, or this one was refused.
fn Model.take_step(edit self, at: Int) -> Bool {
  plan = copy @devices[at].plan
  step = plan.steps.get(@devices[at].steps_taken) else return false
  is_taken = match step {
    // Some uploads are sent twice, as if the first had got no answer.
    :upload(upload) if upload.needs_bytes => {
      content = Content { size: upload.size, sha256: upload.sha256 }
      @upload(at, content) and (@rng.below(4) > 0 or @upload(at, content))
    }
    :commit => @commit(at)
    else => @devices[at].fake.carry_out(plan, step)
  }

  if is_taken { @devices[at].steps_taken += 1 }
  is_taken
}

fn Model.sync(edit self, at: Int) {
  if not @submit(at) { return }
  while @take_step(at) {}
  if @devices[at].steps_taken == @devices[at].plan.steps.size {
    expect @submit(at) and @devices[at].plan.steps.is_empty()
    @choose_skip(at)
  }
}

// The device has just synced, so it has the stored files that it didn't skip.
fn Model.choose_skip(edit self, at: Int) {
  edit device = @devices[at]
  synced = @folders[device.folder].stored.keys().filter(path => not device.fake.skip.has(path))
  device.fake.skip = List.filled_by(@rng.below(3), _ => copy paths[@rng.below(paths.size)])
  device.skipped_files = (synced + device.skipped_files).filter(path => device.fake.skip.has(path))
}

fn Model.replace_device(edit self, at: Int) {
  device = copy @devices[at]
  expect @owner.delete("{@folders[device.folder].address}/devices/{device.fake.id}").status() == 204
  @devices[at] = @new_device(device.folder, device.access)
  wait(1s)  // Its bytes count until they're swept away.
}

fn Model.replace_folder(edit self, folder: Int) {
  expect @owner.delete(@folders[folder].address).status() == 204
  @folders[folder] = Folder { address: add_folder(@owner) }
  for at, device in copy @devices {
    if device.folder == folder { @devices[at] = @new_device(folder, device.access) }
  }

  wait(1s)
}

pub fn play(seed: Int) {
  var model = Model { rng: random.new(seed), owner: sign_up("ann") }
  model.restart()
  for _ in 0..2 {
    model.folders.push(Folder { address: add_folder(model.owner) })
  }

  for (folder, access) in [
    (0, "read_write"),
    (0, "read_write"),
    (0, "read_only"),
    (1, "read_write"),
  ] {
    model.devices.push(model.new_device(folder, access))
  }

  for _ in 0..60 {
    at = model.rng.below(model.devices.size)
    match model.rng.below(30) {
      0 => model.restart()
      1 => model.replace_device(at)
      2 => model.replace_folder(model.devices[at].folder)
      3..=10 => for _ in 0..=model.rng.below(3) { _ = model.take_step(at) }
      11..=17 => {
        model.edit_files(at)
        if model.submit(at) { _ = model.take_step(at) }
      }
      else => {
        model.edit_files(at)
        model.sync(at)
      }
    }
  }
}
