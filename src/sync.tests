// Plays syncs straight on the data. With no server to start, it can play thousands.
import random
import ./access
import ./generated_syncs { Action, Server, Who }
import ./samples { Spot, bytes_in, contents }
import ./state { Device }

const ample = samples.quotas_of(paths: 500_000, bytes: 1 << 30)

type InMemory { state: State, texts: Map<Text, Text> = Map(), plans_made: Int = 0 }

fn InMemory.new() -> InMemory {
  var state = State()
  state.folders.put("work", Folder { owner: "ann", name: "Project" })
  for who in Who.all {
    device = Device {
      folder: "work",
      name: who.name,
      access: if who is :kiosk { :read_only } else { :read_write },
    }

    state.devices.put(who.name, device)
  }

  InMemory { state }
}

InMemory is Server {
  fn add_text(edit self, text: Str) { @texts[samples.content_of(text).sha256] = text }

  fn stored(self) -> Listing { @state.stored_listing("work") }

  fn plan(edit self, who: Who, disk: Listing, skip: [Text]) -> List<Step> {
    @plans_made += 1
    submit(edit @state, who, disk, "{@plans_made}", skip) catch refusal { panic("{refusal}") }
  }

  fn accepts(edit self, who: Who, step: Step) -> Bool {
    send(edit @state, who, step, @texts) catch refusal {
      expect step is :commit and refusal.code == "stale"
      false
    }
  }

  fn roll_back(edit self, versions: Int, path: Text?, exact: Bool) {
    number = max(@state.folder("work").version - versions, 0)
    from = access.own_version(@state, "ann", "work", number) catch refusal { panic("{refusal}") }
    _ = restore(edit @state, from, Selection { path, exact }, Moment.epoch(), ample) catch refusal {
      expect refusal is restoring.Refusal(_)
    }
  }
}

fn submit(edit state: State, who: Who, disk: Listing, id: Str, skip: [Text] = []) -> List<Step> {
  device = access.device(state, "key:{who.name}")
  drafted = draft(state, device, disk, Skip(skip))
  expect save(edit state, device, drafted, id, ample) == id

  // All that's kept for a device is within its share.
  expect state.uploads.count_under(device.id) <= drafted.share
  expect state.paths_on_record(device.id) is some(kept) and kept.size <= drafted.share
  drafted.steps
}

fn send(edit state: State, who: Who, step: Step, texts: Map<Text, Text>) -> Bool {
  caller = "key:{who.name}"
  plan = state.plans.get(who.name)?.plan else panic("a step without a plan")
  match step {
    :upload(upload) if upload.needs_bytes => {
      bytes = attachments.fake_file(texts[upload.sha256])
      keep_upload(edit state, access.writer(state, caller), upload.sha256, bytes, 0, ample)
    }
    :commit => {
      earlier = contents(state.stored_listing("work"))
      commit(edit state, access.writer(state, caller), plan.id, Moment.epoch(), ample)
      later = contents(state.stored_listing("work"))
      expect state.total_bytes("ann") == bytes_in(later)
      expect plan.freed_bytes == bytes_in(earlier.difference(later))
    }
    :download(download) => return state.stored_bytes("work", download.sha256) is not none
    :finish => finish(edit state, access.device(state, caller), plan.id)
    else => {}
  }

  true
}

test "a draft isn't saved if the device's earlier plan was committed meanwhile" {
  var server = InMemory()
  server.add_text("1")
  steps = server.plan(:laptop, samples.listing_of("a=1"), [])
  laptop = access.device(server.state, "key:laptop")
  drafted = draft(server.state, laptop, Listing(), Skip([]))
  for step in steps { expect server.accepts(:laptop, step) }
  expect save(edit server.state, laptop, drafted, "late", ample) is none
}

// Takes all of a plan's steps, or all but `finish`, and returns its summary.
fn InMemory.sync(
  edit self,
  who: Who,
  files: Str,
  skip: [Text] = [],
  finishes: Bool = true,
) -> Text {
  for _, text in samples.texts_of(files) { @add_text(text) }
  steps = submit(edit @state, who, samples.listing_of(files), "latest", skip)
  for step in steps {
    if finishes or step is not :finish { expect @accepts(who, step) }
  }

  samples.describe(steps)
}

test "a deletion reaches a device once it stops skipping the file, which is in its share until then" {
  var server = InMemory()
  who = each(Who.desktop, :kiosk)
  _ = server.sync(:laptop, "a=1")
  _ = server.sync(who, "")
  _ = server.sync(:laptop, "")
  for _ in 0..2 { expect server.sync(who, "", ["a"]) == "" }
  expect server.state.shares.get(who.name)?.paths == 1
  expect server.sync(who, "a=1") == "delete a, finish"
  expect server.sync(who, "") == "" and server.state.shares.get(who.name)?.paths == 0
}

test "a cut-off download is settled by the first listing that doesn't skip it" {
  var server = InMemory()
  _ = server.sync(:laptop, "a=1")
  _ = server.sync(:desktop, "")
  _ = server.sync(:laptop, "a=2")
  expect server.sync(:desktop, "a=1", finishes: false) == "download a, finish"
  for files in ["", "b=5"] { _ = server.sync(:desktop, files, ["a"]) }

  // Either version may be on the desktop, and neither is an edit.
  _ = server.sync(:laptop, "a=3")
  expect server.sync(:desktop, "a={each(1, 2)}, b=5") == "download a, finish"
}

test "skipping a file after a cut-off sync doesn't let an edit replace a return to earlier content" {
  var server = InMemory()
  _ = server.sync(:laptop, "a=1")
  _ = server.sync(:desktop, "")
  _ = server.sync(:laptop, "a=2")
  _ = server.sync(:desktop, "a=1", finishes: false)
  _ = server.sync(:desktop, "", ["a"])
  _ = server.sync(:laptop, "a=1")
  _ = server.sync(:desktop, "a=3")
  expect server.stored() == samples.listing_of("a=1, a (conflict from desktop)=3")
}

// Both devices and the kiosk have synced `a` and `b`, and the kiosk has a file of its own. It's as
// that was saved before there were shares or history.
fn old_data() -> InMemory {
  var server = InMemory()
  server.add_text("123")
  for (who, files) in [(Who.laptop, "a=123, b=123"), (:desktop, ""), (:kiosk, "own=1")] {
    for step in server.plan(who, samples.listing_of(files), []) { expect server.accepts(who, step) }
  }

  server.state.shares.clear()
  server.state.history = history.History()
  _ = server.state.folders.update("work", folder => { folder.bytes = 0 })
  server
}

// Returns the number of steps, at a quota that the old data is already over.
fn submit_when_full(edit state: State, who: Who, files: Str) -> Int {
  device = access.device(state, "key:{who.name}")
  drafted = draft(state, device, samples.listing_of(files), Skip([]))
  id = save(edit state, device, drafted, "next", samples.quotas_of(paths: 1, bytes: 1))
  expect id == "next"
  drafted.steps.size
}

test "old data's bytes and shares are counted, including an open plan's" {
  var state = old_data().state
  state.devices.put("new", Device { folder: "work", name: "new", access: :read_write })
  _ = submit(edit state, :laptop, samples.listing_of("a=123, c=1, d=1"), "open")
  state.shares.clear()
  state.count_usage()
  expect state.total_bytes("ann") == 3 and state.total_shares("ann") == 4 + 2 + 2
  expect not state.shares.has("new")
}

test "in old data that's over the quota, a device can list what it has, but no more" {
  var state = old_data().state
  state.count_usage()
  for _ in 0..2 {
    expect submit_when_full(edit state, :desktop, "a=123, b=123") == 0
    expect submit_when_full(edit state, :kiosk, "a=123, b=123, own=1") == 0
    expect state.total_shares("ann") == 6
  }

  expect submit_when_full(edit state, :desktop, "a=123, b=123, c=1") fails error.Error {
    status: 403,
    ..,
  }

  expect submit_when_full(edit state, :kiosk, "a=123, own=1") fails error.Error { status: 403, .. }

  // Once its share is known, the kiosk is like any other device.
  _ = submit(edit state, :kiosk, samples.listing_of("a=123, b=123, own=1"), "roomy")
  expect submit_when_full(edit state, :kiosk, "a=123, b=123, own=1, more=1") fails error.Error {
    status: 403,
    ..,
  }
}

test "the history of an older folder starts at its present version" {
  var server = old_data()
  server.state.count_usage()
  expect server.state.oldest("work") == 1
  for step in server.plan(:laptop, Listing(), []) { expect server.accepts(:laptop, step) }
  expect server.state.oldest("work") == 1 and server.state.folder("work").version == 2
}

test "forgotten commits that haven't been swept away yet aren't offered or counted" {
  var server = InMemory()
  for text in ["1", "22", "1", "333"] {
    server.add_text(text)
    for step in server.plan(:laptop, samples.listing_of("a={text}"), []) {
      expect server.accepts(:laptop, step)
    }

    if text == "22" { server.state.history.forget_all("work") }
  }

  expect server.state.history.spans.get("work") is some(span)
    and (span.oldest, span.paths, span.bytes) == (2, 2, 3)
  server.state.history.forget_all("work")
  expect versions.offered_bytes(server.state, "work", samples.content_of("22").sha256) is none
  expect server.state.history.bytes_on_disk("ann") == 3
}

fn play(turns: [(Who, Action)]) {
  var server = InMemory()
  generated_syncs.play(edit server, turns)
}

test "no generated edits and syncs lose anyone's work" (turns: List<(Who, Action)>) { play(turns) }

fn random_edit(edit rng: random.Rng, spots: [Spot]) -> Action {
  (spot, other) = (spots[rng.below(spots.size)], spots[rng.below(spots.size)])
  edits: List<Action> = [
    :write(spot),
    :write_common(spot, 2 + rng.below(2)),
    :duplicate(spot, other),
    :restore(spot),
    :delete(spot),
    :rename(spot, other),
  ]

  edits[rng.below(edits.size)]
}

// Generated turns seldom have several edits of one file around a cut-off sync. These keep to
// three paths, and cut off about half of their syncs.
fn crowded_turns(
  edit rng: random.Rng,
  has_restores: Bool = false,
  has_skips: Bool = false,
) -> List<(Who, Action)> {
  var spots = List<Spot>(), turns = List<(Who, Action)>()
  for _ in 0..3 { spots.push(rng.below(6)) }
  for _ in 0..12 {
    who = Who.all[rng.below(3)]
    for _ in 0..rng.below(3) { turns.push((who, random_edit(edit rng, spots))) }
    if has_skips {
      if rng.below(3) > 0 { turns.push((who, :skip_nothing)) }
      for _ in 0..rng.below(3) {
        turns.push((who, :skip(spots.get(rng.below(4)) else rng.below(6))))
      }
    }

    if rng.below(2) == 0 {
      turns.push((who, :sync))
    } else {
      turns.push((who, :get_plan))
      for _ in 0..rng.below(6) { turns.push((who, :take_steps(1))) }
    }

    if has_restores and rng.below(2) == 0 {
      turns.push((who, :roll_back(1 + rng.below(4), spots.get(rng.below(6)), rng.below(2) == 0)))
      turns.push((who, :take_steps(4)))
    }
  }

  turns
}

test "no work is lost when repeated content and renamed folders meet cut-off syncs" (seed: Int) {
  set_time_limit(2m)
  var rng = random.new(seed)
  for _ in 0..20 { play(crowded_turns(edit rng)) }
}

test "no unsynced work is lost to restores, even amid cut-off syncs" (seed: Int) {
  set_time_limit(2m)
  var rng = random.new(seed)
  for _ in 0..10 { play(crowded_turns(edit rng, has_restores: true)) }
}

test "no work is lost, and no skipped path changes, when skips meet cut-off syncs" (seed: Int) {
  set_time_limit(2m)
  var rng = random.new(seed)
  for round in 0..20 {
    play(crowded_turns(edit rng, has_restores: round % 4 == 0, has_skips: true))
  }
}

// Each touches a/a, which all of the devices begin with, or the folder around it.
const edits_of_one_file: List<Action> = [
  :write(3),
  :write_common(3, 3),
  :duplicate(3, 2),
  :duplicate(4, 3),
  :restore(3),
  :delete(0),
  :rename(3, 2),
  :rename(0, 2),
  :rename(2, 0),
]

test "any three edits of a file survive a sync that's cut off between them" {
  set_time_limit(2m)
  (who, steps_taken) = (each(Who.desktop, :kiosk), each(0..4))
  for first in edits_of_one_file {
    var start: List<(Who, Action)> = [(:laptop, first), (:laptop, :sync), (who, :get_plan)]
    start.grow_by(steps_taken, (who, :take_steps(1)))
    for second in edits_of_one_file {
      for third in edits_of_one_file { play(start + [(who, second), (Who.laptop, third)]) }
    }
  }
}
