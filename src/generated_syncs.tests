// Plays generated turns on three devices, whose users edit at any time and whose syncs overlap or
// are abandoned. It knows nothing of how a merge works. Each new text has to be there at the end
// unless a user or a restore removed it, and since content also repeats, a ledger judges every
// plan.
import ./ledgers { Ledger }
import ./listings { Checksum, Content, Listing }
import ./samples { Spot, Version, clashes, path_at, text_of }
import ./steps { Step }

pub type Who = laptop | desktop | kiosk
pub type Few = Int where 1 <= it <= 4

pub type Action =
  | write(Spot)                  // a text that has never been written
  | write_common(Spot, Version)  // one of a few texts, which may be empty
  | duplicate(Spot, Spot)
  | restore(Spot)       // what this device last had there, before an edit or a step took it away
  | delete(Spot)        // a file, or a folder with all that's in it
  | rename(Spot, Spot)  // likewise
  | skip(Spot)          // adds an entry, and lists the files there or not by turns
  | skip_nothing
  | sync
  | get_plan
  | take_steps(Few)
  | roll_back(Few, Spot?, Bool)  // The owner restores from that many versions ago, maybe exactly.

// The service as the three devices see it. Only the kiosk is read-only.
pub trait Server {
  // Makes a text ready for any device to upload.
  add_text(edit self, text: Str)

  stored(self) -> Listing
  plan(edit self, who: Who, disk: Listing, skip: [Text]) -> List<Step>

  // Makes the request for a step of the device's latest plan.
  accepts(edit self, who: Who, step: Step) -> Bool

  // Asks for a restore, which may be refused.
  roll_back(edit self, versions: Int, path: Text?, exact: Bool)
}

type Player {
  who: Who,
  ledger: Ledger,
  disk: Listing = Map(),
  trash: Listing = Map(),
  skip: List<Text> = [],
  lists_skipped: Bool = true,
  steps_left: List<Step> = [],
  written: List<Checksum> = [],
  removed: Set<Checksum> = Set(),
  rolled_back: Set<Checksum> = Set(),  // What was stored, and so synced, until a restore.
}

fn Player.act(edit self, edit server: any Server, action: Action, new_text: Str) {
  match action {
    :write(spot) => {
      @write(edit server, path_at(spot), new_text)
      @written.push(samples.content_of(new_text).sha256)
    }
    :write_common(spot, version) => @write(edit server, path_at(spot), text_of(version))
    :duplicate(from, to) => @put(path_at(to), @disk.get(path_at(from)) else return)
    :restore(spot) => @put(path_at(spot), @trash.get(path_at(spot)) else return)
    :delete(spot) => @delete_around(path_at(spot))
    :rename(from, to) => @rename(path_at(from), path_at(to))
    :skip(spot) => {
      @skip.push(path_at(spot))
      @lists_skipped = not @lists_skipped
    }
    :skip_nothing => @skip.clear()
    :sync => {
      @get_plan(edit server)
      while not @steps_left.is_empty() { expect @take_step(edit server) }
      if not @skip.is_empty() {
        @get_plan(edit server)
        expect @steps_left == []
      }
    }
    :get_plan => @get_plan(edit server)
    :take_steps(count) => for _ in 0..count { _ = @take_step(edit server) }
    :roll_back(versions, spot, exact) => {
      earlier = server.stored()
      server.roll_back(versions, spot.map(it => path_at(it)), exact)
      for change in listings.changes(earlier, server.stored()) {
        if change.before is some(content) { @rolled_back.add(content.sha256) }
      }
    }
  }
}

fn Player.write(edit self, edit server: any Server, path: Str, text: Str) {
  server.add_text(text)
  @put(path, samples.content_of(text))
}

fn Player.rename(edit self, from: Str, to: Str) {
  var moving = copy @disk
  moving.retain((path, _) => path == from or path.starts_with("{from}/"))
  if moving.is_empty() { return }
  @disk.retain((path, _) => not moving.has(path))
  @delete_around(to)
  for path, content in moving {
    @trash[path] = content
    @disk["{to}{path[from.size..]}"] = content
  }
}

fn Player.put(edit self, path: Str, content: Content) {
  @delete_around(path)
  @disk[path] = content
}

fn Player.delete_around(edit self, path: Str) {
  for other, content in copy @disk {
    if clashes(path, other) {
      @removed.add(content.sha256)
      @trash[other] = content
      _ = @disk.swap_remove(other)
    }
  }
}

fn Player.get_plan(edit self, edit server: any Server) {
  // As README.md says, only a file that's at or under an entry may be left out.
  var listed = copy @disk
  listed.retain(
    (path, _) => @lists_skipped or not @skip.any(entry => "{path}/".starts_with("{entry}/"))
  )
  @steps_left = server.plan(@who, listed, @skip)
  @ledger.judge_plan(@disk, server.stored(), @skip, @steps_left)
}

// Returns false, and gives up on the plan, if its next step can't be taken.
fn Player.take_step(edit self, edit server: any Server) -> Bool {
  if @steps_left.is_empty() { return false }
  step = @steps_left.remove(0)
  if not (still_fits(@disk, step) and server.accepts(@who, step)) {
    @steps_left.clear()
    return false
  }

  earlier = copy @disk
  samples.carry_out(edit @disk, step)
  for path, content in earlier {
    if @disk.get(path) != content { @trash[path] = content }
  }

  if step is :commit { @ledger.note_commit(server.stored()) } else { @ledger.note_step(step) }
  true
}

// The check that README.md asks a device to make before each step.
fn still_fits(disk: Listing, step: Step) -> Bool {
  match step {
    :conflict_copy(move) | :rename(move) =>
      disk.get(move.from)?.sha256 == move.sha256 and is_free(disk, move.to)
    :delete(deletion) => disk.get(deletion.path)?.sha256 == deletion.sha256
    :download(download) => match download.replaces {
      some(sha256) => disk.get(download.path)?.sha256 == sha256
      none => is_free(disk, download.path)
    }
    :upload(upload) => upload.from is some(from) and disk.get(from)?.sha256 == upload.sha256
    :delete_stored(_) | :rename_stored(_) | :commit | :finish => true
  }
}

fn is_free(disk: Listing, path: Str) -> Bool { not disk.any((other, _) => clashes(path, other)) }

fn Player.holds(self, sha256: Checksum) -> Bool {
  @disk.any((_, content) => content.sha256 == sha256)
}

pub fn play(edit server: any Server, turns: [(Who, Action)]) {
  var players = Who.all.map(who => Player { who, ledger: Ledger(is_read_only: who is :kiosk) })
  for spot in [1, 3, 4] { players[0].act(edit server, :write(spot), "first {spot}") }
  for edit player in players { player.act(edit server, :sync, "") }
  for turn, (who, action) in turns { players[Int(who)].act(edit server, action, "text {turn}") }

  // One round stores everything, and a second hands it out.
  for edit player in players { player.skip.clear() }
  for _ in 0..2 {
    for edit player in players { player.act(edit server, :sync, "") }
  }

  [laptop, desktop, kiosk] = players else panic("there are three devices")
  for player in players { expect server.plan(player.who, player.disk, []).is_empty() }
  expect laptop.disk == desktop.disk
  expect laptop.disk.all((path, content) => kiosk.disk.get(path) == content)

  var removed = laptop.removed.union(desktop.removed)
  for player in players { removed.add_all(player.rolled_back) }
  for sha256 in laptop.written + desktop.written {
    expect laptop.holds(sha256) or removed.has(sha256)
  }

  for sha256 in kiosk.written {
    expect not laptop.holds(sha256) and (kiosk.holds(sha256) or kiosk.removed.has(sha256))
  }
}
