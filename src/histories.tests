// Plays a generated history on three devices, whose users edit at any time and whose syncs overlap
// or are abandoned. It knows nothing of how a merge works: every text is written once, and has to
// be there at the end unless a user removed it.
import ./fake_devices { FakeDevice, Plan }
import ./listings { Checksum, Listing }
import ./samples { Spot, clashes, path_at }
import ./steps { Step }

pub type Who = laptop | desktop | kiosk
pub type Few = Int where 1 <= it <= 4

pub type Action =
  | write(Spot)
  | delete(Spot)  // a file, or a folder with all that's in it
  | rename(Spot, Spot)
  | sync
  | get_plan
  | take_steps(Few)

type Player {
  device: FakeDevice,
  plan: Plan? = none,
  steps_done: Int = 0,
  written: List<Checksum> = [],
  removed: Set<Checksum> = Set(),
}

fn Player.act(edit self, action: Action, new_text: Str) {
  match action {
    :write(spot) => {
      @delete_around(path_at(spot))
      @device.write(path_at(spot), new_text)
      @written.push(samples.content_of(new_text).sha256)
    }
    :delete(spot) => @delete_around(path_at(spot))
    :rename(from, to) => {
      content = @device.disk.swap_remove(path_at(from)) else return
      @delete_around(path_at(to))
      @device.disk[path_at(to)] = content
    }
    :sync => {
      @plan = none
      _ = @device.sync()
    }
    :get_plan => {
      @plan = @device.plan()
      @steps_done = 0
    }
    :take_steps(count) => for _ in 0..count { @take_step() }
  }
}

fn Player.delete_around(edit self, path: Str) {
  for other, content in copy @device.disk {
    if clashes(path, other) {
      @removed.add(content.sha256)
      _ = @device.disk.swap_remove(other)
    }
  }
}

fn Player.take_step(edit self) {
  plan = @plan else return
  step = plan.steps.get(@steps_done) else return
  if still_fits(@device.disk, step) and @device.carry_out(plan, step) {
    @steps_done += 1
  } else {
    @plan = none
  }
}

// The check that README.md asks a device to make before each step.
fn still_fits(disk: Listing, step: Step) -> Bool {
  match step {
    :conflict_copy(move) | :rename(move) =>
      disk.get(move.from)?.sha256 == move.sha256 and is_free(disk, move.to)
    :delete(deletion) => disk.get(deletion.path)?.sha256 == deletion.sha256
    :download(download) => match download.replaces {
      some(sha256) => disk.get(download.path)?.sha256 == sha256
      none => is_free(disk, download.path)
    }
    :upload(upload) => upload.from is some(from) and disk.get(from)?.sha256 == upload.sha256
    :delete_stored(_) | :rename_stored(_) | :commit | :finish => true
  }
}

fn is_free(disk: Listing, path: Str) -> Bool { not disk.any((other, _) => clashes(path, other)) }

fn Player.holds(self, sha256: Checksum) -> Bool {
  @device.disk.any((_, content) => content.sha256 == sha256)
}

// The devices are in the order of `Who`, and the kiosk is read-only.
pub fn play(devices: [FakeDevice], history: [(Who, Action)]) {
  var players = Who.all.map(who => Player { device: devices[Int(who)] })
  for spot in [1, 3, 4] { players[0].act(:write(spot), "first {spot}") }
  for edit player in players { player.act(:sync, "") }
  for turn, (who, action) in history { players[Int(who)].act(action, "text {turn}") }

  // One round stores everything, and a second hands it out.
  for _ in 0..2 {
    for edit player in players { player.act(:sync, "") }
  }

  [laptop, desktop, kiosk] = players else panic("there are three devices")
  expect players.all(player => player.device.plan().steps.is_empty())
  expect laptop.device.disk == desktop.device.disk
  expect laptop.device.disk.all((path, content) => kiosk.device.disk.get(path) == content)

  removed = laptop.removed.union(desktop.removed)
  for sha256 in laptop.written + desktop.written {
    expect laptop.holds(sha256) or removed.has(sha256)
  }

  for sha256 in kiosk.written {
    expect not laptop.holds(sha256) and (kiosk.holds(sha256) or kiosk.removed.has(sha256))
  }
}
