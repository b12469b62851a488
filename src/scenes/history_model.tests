// Plays random commits and restores in two folders at small limits. The model keeps a whole copy of
// every version, and works out from NOTES.md and README.md alone what the server has to reply.
import random
import server/scenarios { TestClient, becomes_true, count_files_containing, start }
import ./clients { add_folder, files_at, history_of, is_missing, restore, sign_up }
import ./fake_devices { FakeDevice, enroll }
import ../listings { Content, Listing }
import ../samples { bytes_in, contents }

// The last counts twice.
const paths: List<Text> = ["a", "a/a", "a/b", "ab", "b", "c".repeat(201)]
const texts: List<Text> = List.filled_by(6, i => "<{i}>".repeat(4 + i))
const owner_bytes = 90

data Folder {
  address: Text,
  device: FakeDevice,
  versions: List<Listing> = [Map()],
  makers: List<Text?> = [none],
  oldest: Int = 0,
}

fn Folder.latest(self) -> Int { @versions.size - 1 }
fn Folder.stored(self) -> Listing { @versions[@latest()] }

fn Folder.offered(self) -> Set<Content> {
  Set.of(@versions[@oldest..].flat_map(files => files.values()))
}

fn Folder.touched(self, version: Int) -> List<Text> {
  paths.filter(path => @versions[version - 1].get(path) != @versions[version].get(path))
}

fn Folder.history_bytes(self) -> Int { bytes_in(@offered().difference(contents(@stored()))) }

fn Folder.history_paths(self) -> Int {
  var total = 0
  for version in @oldest + 1..=@latest() {
    total += @touched(version).sum(path => (path.size + 199) / 200)
  }

  total
}

// Added, changed and deleted.
fn counts(before: Listing, after: Listing) -> (Int, Int, Int) {
  (
    after.count((path, _) => not before.has(path)),
    after.count((path, content) => before.has(path) and before[path] != content),
    before.count((path, _) => not after.has(path)),
  )
}

type Model {
  rng: random.Rng,
  owner: TestClient,
  folders: List<Folder> = [],
  remembered: List<Int> = [],  // The folder of each commit, oldest first.
  max_paths: Int = 0,
  max_bytes: Int = 0,
}

fn Model.restart(edit self) {
  (@max_paths, @max_bytes) = (2 + @rng.below(30), 10 + @rng.below(100))
  start(["HISTORY_PATHS={@max_paths}", "HISTORY_BYTES={@max_bytes}", "OWNER_BYTES={owner_bytes}"])
}

fn Model.new_folder(self) -> Folder {
  address = add_folder(@owner)
  Folder { address, device: enroll(@owner, address, "pc") }
}

fn Model.has_room(self, at: Int, files: Listing) -> Bool {
  bytes_in(contents(files)) + bytes_in(contents(@folders[1 - at].stored())) <= owner_bytes
}

fn Model.is_small(self, folder: Folder) -> Bool {
  folder.history_paths() <= @max_paths / 40 and folder.history_bytes() <= @max_bytes / 40
}

fn Model.note_commit(edit self, at: Int, files: Listing, by: Text?) {
  if files == @folders[at].stored() { return }
  @folders[at].versions.push(files)
  @folders[at].makers.push(by)
  @remembered.push(at)
  while @folders.sum(it => it.history_paths()) > @max_paths
      or @folders.sum(it => it.history_bytes()) > @max_bytes {
    first = @remembered.find_where(folder => not @is_small(@folders[folder]))
    @folders[@remembered.remove(first else panic("small histories are over a limit"))].oldest += 1
  }
}

// Whatever the history holds, a sync that fits the quota has to succeed.
fn Model.commit(edit self, at: Int) {
  var device = copy @folders[at].device
  _ = device.sync()
  expect device.disk == @folders[at].stored()
  for _ in 0..=@rng.below(3) {
    path = paths[@rng.below(paths.size)]
    device.disk.retain((other, _) => not samples.clashes(path, other))
    if @rng.below(4) > 0 { device.write(path, texts[@rng.below(texts.size)]) }
  }

  if not @has_room(at, device.disk) { device.disk.clear() }
  _ = device.sync()
  @note_commit(at, device.disk, "pc")
  @folders[at].device = device
}

fn Model.restore(edit self, at: Int) {
  folder = copy @folders[at]
  version = folder.oldest - 1 + @rng.below(folder.latest() - folder.oldest + 3)
  (top, exact) = (paths.get(@rng.below(2 * paths.size)).map(path => copy path), @rng.below(2) == 0)
  reply = restore(@owner, folder.address, version, top, exact)
  if not (folder.oldest <= version <= folder.latest()) {
    expect is_missing(reply, "no_such_version")
    return
  }

  covered = paths.filter(path => top is none or "{path}/".starts_with("{top else ""}/"))
  (earlier, stored) = (copy folder.versions[version], folder.stored())
  var files = copy stored
  for path in covered {
    if exact or earlier.has(path) { listings.set(edit files, path, earlier.get(path)) }
  }

  if top is not none and not covered.any(path => earlier.has(path)) {
    expect is_missing(reply, "not_found")
  } else if files.has("a") and (files.has("a/a") or files.has("a/b")) {
    expect reply.text_at("error") == "in_the_way" and reply.text_at("path") == "a"
  } else if not @has_room(at, files) {
    expect reply.text_at("error") == "over_quota"
  } else {
    @note_commit(at, files, none)
    expect reply.int_at("version") == @folders[at].latest()
    expect (reply.int_at("added"), reply.int_at("changed"), reply.int_at("deleted"))
      == counts(stored, files)
    if files != stored and @rng.below(2) == 0 { @undo(at) }
  }
}

fn Model.undo(edit self, at: Int) {
  folder = copy @folders[at]
  if folder.oldest == folder.latest() { return }
  expect restore(@owner, folder.address, folder.latest() - 1, exact: true).status() == 200
  @note_commit(at, folder.versions[folder.latest() - 1], none)
}

fn Model.forget(edit self, at: Int) {
  expect @owner.delete("{@folders[at].address}/history").status() == 204
  @folders[at].oldest = @folders[at].latest()
  @remembered.retain(folder => folder != at)
}

fn Model.replace_folder(edit self, at: Int) {
  expect @owner.delete(@folders[at].address).status() == 204
  @folders[at] = @new_folder()
  @remembered.retain(folder => folder != at)
  @check_disk()  // Its stored bytes count against uploads until they're swept away.
}

fn Model.check_commits(self, folder: Folder) {
  history = history_of(@owner, folder.address)
  expect (history.oldest, history.version) == (folder.oldest, folder.latest())
  expect history.commits.size == folder.latest() - folder.oldest
  for back, commit in history.commits {
    version = folder.latest() - back
    expect commit.version == version and commit.by == folder.makers[version]
    expect (commit.added, commit.changed, commit.deleted)
      == counts(folder.versions[version - 1], folder.versions[version])
  }
}

fn Model.check_versions(self, folder: Folder) {
  for version in folder.oldest..=folder.latest() {
    expect files_at(@owner, folder.address, version) == folder.versions[version]
  }

  for path in paths {
    var expected = List<(Int, Text?)>()
    for version in reverse folder.oldest + 1..folder.versions.size {
      left = folder.versions[version].get(path).map(content => Text(content.sha256))
      if folder.touched(version).has(path) { expected.push((version, left)) }
    }

    commits = history_of(@owner, folder.address, "?path={path}").commits
    expect commits.map(commit => (commit.version, copy commit.sha256)) == expected
  }

  for text in texts {
    content = samples.content_of(text)
    reply = @owner.get("{folder.address}/content/{content.sha256}")
    expect if folder.offered().has(content) { reply.body == text } else { reply.status() == 404 }
  }
}

// Each content is on the disk once for each folder that offers it.
fn Model.check_disk(self) {
  expect becomes_true(1m, () => texts.all(text => {
    count_files_containing(text)
      == @folders.count(folder => folder.offered().has(samples.content_of(text)))
  }))
}

pub fn play(seed: Int) {
  var model = Model { rng: random.new(seed), owner: sign_up("ann") }
  model.restart()
  for _ in 0..2 { model.folders.push(model.new_folder()) }
  for turn in 1..=40 {
    at = model.rng.below(2)
    match model.rng.below(30) {
      0 | 1 => model.restart()
      2 => model.forget(at)
      3 => model.replace_folder(at)
      4..=16 => model.restore(at)
      else => model.commit(at)
    }

    for folder in model.folders {
      model.check_commits(folder)
      if turn % 10 == 0 { model.check_versions(folder) }
    }
  }

  model.check_disk()
}
