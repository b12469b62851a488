// These tests break each rule in `State.rules` on purpose. The routes never do, so nothing else
// would notice if a rule were weakened or removed.
import ./history { NewCommit }
import ./samples

with settings.Given = settings.give(samples.quotas_of(paths: 10, bytes: 100))

// Ann has a folder with one file, a laptop that can write to it and a read-only kiosk.
fn sample_state() -> State {
  var state = State {}
  add_folder(edit state, "ann", "work")
  state.files.put(("work", "readme"), StoredFile { bytes: attachments.fake_file("hello") })
  set_bytes(edit state, "work", 5)
  state.devices.put("laptop", device_of(:read_write))
  state.devices.put("kiosk", device_of(:read_only))
  set_share(edit state, "kiosk", 4)
  state
}

fn set_share(edit state: State, device: Str, paths: Size, owner: Str = "ann") {
  state.shares.put(device, Share { owner, paths })
}

fn remove_kiosk(edit state: State) {
  state.devices.remove("kiosk")
  state.shares.remove("kiosk")
}

const empty_plan = SavedPlan {
  id: "p",
  stage: :planned,
  folder_version: 0,
  stored_changes: [],
  agreed_at_commit: [],
  agreed_at_finish: [],
}

fn add_folder(edit state: State, owner: Str, id: Str) {
  state.folders.put(id, Folder { owner, name: "Project", version: 1 })
}

fn device_of(access: Access) -> Device { Device { folder: "work", name: "pc", access } }

// The first rule that `user_id` would break by this edit, or "".
fn rule_broken(before: State, user_id: Str, make_edit: fn(edit State)) -> Text {
  var after = copy before, tx = saved_state.fake_tx(user_id, Moment.epoch())
  make_edit(edit after)
  saved_state.run_rules(before, after, edit tx)
  if tx.broken_rule is some(rule) { "{rule.text()}" } else { "" }
}

// Returns whether the rules let `user_id` make this edit to the sample state.
fn is_allowed(user_id: Str, make_edit: fn(edit State)) -> Bool {
  rule_broken(sample_state(), user_id, make_edit) == ""
}

test "only its owner adds or removes a folder, and it never changes hands" {
  expect is_allowed("ann", state => state.folders.remove("work"))
  expect not is_allowed("bo", state => state.folders.remove("work"))
  expect not is_allowed("bo", state => add_folder(edit state, "ann", "more"))
  expect not is_allowed(each("ann", "bo"), state => add_folder(edit state, "bo", "work"))
}

test "an owner has at most 20 folders" {
  expect is_allowed("ann", state => for i in 1..20 { add_folder(edit state, "ann", "{i}") })
  expect not is_allowed("ann", state => for i in 1..21 { add_folder(edit state, "ann", "{i}") })
}

test "only a folder's owner enrolls or removes a device, and none is edited" {
  expect is_allowed("ann", state => state.devices.put("new", device_of(:read_write)))
  expect is_allowed("ann", state => remove_kiosk(edit state))
  stranger = device_of(:read_only)
  expect not is_allowed("bo", state => state.devices.put("new", stranger))
  expect not is_allowed("bo", state => remove_kiosk(edit state))
  promoted = device_of(:read_write)
  expect not is_allowed(each("ann", "key:kiosk"), state => state.devices.put("kiosk", promoted))
}

fn set_version(edit state: State, id: Str, version: Int) {
  _ = state.folders.update(id, folder => { folder.version = version })
}

// Commits this text at a path, or with none deletes its file, and records that as it should be.
fn commit_file(edit state: State, folder: Str, path: Str, text: Str?, by: Text? = "pc") {
  leaving = state.files.get((folder, path))?.bytes
  change = Change {
    path,
    before: state.content_at(folder, path),
    after: text.map(samples.content_of),
  }

  match text {
    some(present) =>
      state.files.put((folder, path), StoredFile { bytes: attachments.fake_file(present) })
    none => state.files.remove((folder, path))
  }

  version = (state.folders.get(folder)?.version else 0) + 1
  set_version(edit state, folder, version)
  new = NewCommit { folder, at: Moment.epoch(), by }
  state.history.record(
    new,
    "ann",
    version,
    [change],
    if leaving is some(bytes) { [bytes] } else { [] },
  )
}

fn store_file(edit state: State, folder: Str) { commit_file(edit state, folder, "a", "1") }

test "only a folder's read-write devices, and its owner's restores, change its files" {
  expect is_allowed("key:laptop", state => store_file(edit state, "work"))
  expect is_allowed("ann", state => commit_file(edit state, "work", "readme", none, by: none))
  expect not is_allowed("key:laptop", state => {
    state.files.put(("elsewhere", "a"), StoredFile { bytes: attachments.fake_file("1") })
  })

  other = each("key:kiosk", "key:gone", "laptop", "ann", "bo", "")
  by: Text? = if other == "ann" { "pc" } else { each<Text?>("pc", none) }
  text = each<Str?>("1", none)
  expect rule_broken(
    sample_state(),
    other,
    state => commit_file(edit state, "work", "readme", text, by),
  ).contains("change its files")
}

test "a folder's version goes up when its files change, and never down" {
  expect rule_broken(sample_state(), "key:laptop", state => state.files.remove(("work", "readme")))
    .contains("version goes up")
  expect not is_allowed("key:laptop", state => set_version(edit state, "work", 0))
}

// The readme has been replaced, so the folder offers versions 1 and 2.
fn with_history() -> State {
  var state = sample_state()
  commit_file(edit state, "work", "readme", "again")
  state
}

fn record_falsely(
  edit state: State,
  version: Int,
  before: Content?,
  leaving: [attachments.File] = [],
) {
  new = NewCommit { folder: "work", at: Moment.epoch(), by: "pc" }
  state.history.record(
    new,
    "ann",
    version,
    [Change { path: "readme", before, after: none }],
    leaving,
  )
}

test "an offered version keeps its files" {
  (which, again) = (each(0..5), samples.content_of("again"))
  broken = rule_broken(with_history(), "key:laptop", state => {
    set_version(edit state, "work", 3)
    match which {
      0 => state.files.remove(("work", "readme"))
      1 => record_falsely(edit state, 3, none)
      2 => record_falsely(edit state, 2, again)
      3 => _ = state.history.sweep("work", 2, 10)
      else => {
        // This would offer version 0 again.
        state.history.forget_all("work")
        state.history.record(
          NewCommit { folder: "work", at: Moment.epoch(), by: "pc" },
          "ann",
          1,
          [],
          [],
        )
      }
    }
  })

  expect broken.contains("keeps its files")
}

test "an offered version keeps its bytes" {
  again = samples.content_of("again")
  not_kept = rule_broken(with_history(), "key:laptop", state => {
    set_version(edit state, "work", 3)
    state.files.remove(("work", "readme"))
    record_falsely(edit state, 3, again)
  })

  dropped = rule_broken(with_history(), "key:laptop", state => {
    set_version(edit state, "work", 3)
    not_stored = Change { path: "a", before: none, after: samples.content_of("hello") }
    new = NewCommit { folder: "work", at: Moment.epoch(), by: "pc" }
    state.history.record(new, "ann", 3, [not_stored], [])
  })

  expect not_kept.contains("keeps its bytes") and dropped.contains("keeps its bytes")
}

test "only an owner and their read-write devices change their history" {
  var before = with_history()
  add_folder(edit before, "bo", "home")
  before.devices.put("other", Device { folder: "home", name: "pc", access: :read_write })
  for user_id in ["ann", "key:laptop", "bo", "key:other", "key:kiosk", ""] {
    broken = rule_broken(before, user_id, state => state.history.forget_all("work"))
    expect (broken == "") == (user_id is "ann" | "key:laptop")
  }
}

test "an owner's history is within its limits after each commit" {
  (history_paths, history_bytes) = (each(1, 2), each(9, 10))
  with settings.Given =
      settings.give(Quotas { paths: 10, bytes: 100, history_paths, history_bytes }) {
    broken = rule_broken(
      with_history(),
      "key:laptop",
      state => commit_file(edit state, "work", "readme", none),
    )
    expect (broken == "") == (history_paths == 2 and history_bytes == 10)
  }
}

test "no commit makes a folder forget those of its latest commits that together are small" {
  // The one commit that "work" remembers counts one path and five bytes.
  (history_paths, history_bytes) = (each(39, 40), each(199, 200))
  var before = with_history()
  add_folder(edit before, "ann", "home")
  before.devices.put("other", Device { folder: "home", name: "pc", access: :read_write })
  with settings.Given =
      settings.give(Quotas { paths: 10, bytes: 100, history_paths, history_bytes }) {
    elsewhere = rule_broken(before, "key:other", state => {
      store_file(edit state, "home")
      state.history.forget_all("work")
    })

    at_once = rule_broken(before, "key:other", state => {
      store_file(edit state, "home")
      state.history.forget_all("home")
    })

    expect elsewhere.contains("are small") == (history_paths == 40 and history_bytes == 200)
    expect at_once.contains("are small") == (history_paths == 40)
  }
}

test "only a device changes the records of its syncs" {
  content = samples.content_of("1")
  expect is_allowed("key:kiosk", state => state.agreed.put(("kiosk", "a"), content))
  other = each("key:laptop", "ann", "kiosk", "")
  expect not is_allowed(other, state => state.agreed.put(("kiosk", "a"), content))
  expect not is_allowed("key:gone", state => state.agreed.put(("gone", "a"), content))
  deferred = Deferred { before: none, after: content }
  expect is_allowed("key:kiosk", state => state.deferred.put(("kiosk", "a"), deferred))
  expect not is_allowed(other, state => state.deferred.put(("kiosk", "a"), deferred))
  expect is_allowed("key:kiosk", state => state.plans.put("kiosk", PlanRow(empty_plan)))
  expect not is_allowed(other, state => state.plans.put("kiosk", PlanRow(empty_plan)))
  expect is_allowed("key:kiosk", state => set_share(edit state, "kiosk", 0))
  expect not is_allowed(other, state => set_share(edit state, "kiosk", 0))
}

test "a device that gets a plan holds a share of its owner's paths until it's removed" {
  expect not is_allowed("key:laptop", state => state.plans.put("laptop", PlanRow(empty_plan)))
  expect not is_allowed("key:laptop", state => set_share(edit state, "laptop", 1, owner: "bo"))
  expect not is_allowed("key:kiosk", state => state.shares.remove("kiosk"))
  expect not is_allowed("ann", state => state.devices.remove("kiosk"))
}

test "an owner's shares never grow past the quota" {
  expect is_allowed("key:laptop", state => set_share(edit state, "laptop", 6))
  expect not is_allowed("key:laptop", state => set_share(edit state, "laptop", 7))

  // The quota has been lowered since the kiosk got its share.
  with settings.Given = settings.give(samples.quotas_of(paths: 1, bytes: 100)) {
    expect is_allowed("key:kiosk", state => set_share(edit state, "kiosk", each(3, 4)))
    expect not is_allowed("key:kiosk", state => set_share(edit state, "kiosk", 5))
  }
}

fn set_bytes(edit state: State, id: Str, bytes: Size) {
  _ = state.folders.update(id, folder => { folder.bytes = bytes })
}

test "an owner's stored bytes never grow past the quota" {
  expect is_allowed("key:laptop", state => set_bytes(edit state, "work", 100))
  expect not is_allowed("key:laptop", state => set_bytes(edit state, "work", 101))
  expect not is_allowed("ann", state => {
    add_folder(edit state, "ann", "home")
    set_bytes(edit state, "home", 96)
  })

  with settings.Given = settings.give(samples.quotas_of(paths: 10, bytes: 1)) {
    expect is_allowed("key:laptop", state => set_bytes(edit state, "work", each(4, 5)))
  }
}

test "an upload's bytes are the ones that were listed" {
  content = samples.content_of("1")
  key = ("laptop", Text(content.sha256))
  right = Upload { content, bytes: attachments.fake_file("1") }
  wrong = Upload { content, bytes: attachments.fake_file("2") }
  expect is_allowed("key:laptop", state => state.uploads.put(key, right))
  expect not is_allowed("key:laptop", state => state.uploads.put(key, wrong))
  expect not is_allowed("key:laptop", state => state.uploads.put(("laptop", "other"), right))
  expect not is_allowed("key:kiosk", state => state.uploads.put(key, right))
}

test "the first count records shares and bytes, even over a quota" {
  expect is_allowed("", state => {
    state.count_usage()
    set_share(edit state, "laptop", 11)
    set_bytes(edit state, "work", 101)
  })
}

test "the first count changes nothing else, even what its caller otherwise could" {
  (content, which) = (samples.content_of("1"), each(0..14))
  expect not is_allowed(each("", "ann", "key:laptop", "key:kiosk"), state => {
    state.count_usage()
    match which {
      0 => store_file(edit state, "work")
      1 => state.files.remove(("work", "readme"))
      2 => state.devices.put("new", device_of(:read_write))
      3 => remove_kiosk(edit state)
      4 => add_folder(edit state, "bo", "work")
      5 => add_folder(edit state, "ann", "more")
      6 => set_version(edit state, "work", 2)
      7 => state.agreed.put(("kiosk", "a"), content)
      8 => state.plans.put("kiosk", PlanRow(empty_plan))
      9 => state.uploads.put(("laptop", Text(content.sha256)), Upload { content, bytes: none })
      10 => set_share(edit state, "kiosk", 0)
      11 => record_falsely(edit state, 2, samples.content_of("hello"))
      12 => state.deferred.put(("kiosk", "a"), Deferred { before: none, after: content })
      else => set_share(edit state, "laptop", 1, owner: "bo")
    }
  })
}

test "older data can't be made to be counted again" {
  var before = sample_state(), tx = saved_state.fake_tx("", Moment.epoch())
  before.count_usage()
  var after = copy before
  after.is_usage_counted = false
  saved_state.run_rules(before, after, edit tx)
  expect tx.broken_rule is not none
}

test "a removed member's folders and devices are deleted, and nobody else's are" {
  var state = sample_state(), tx = saved_state.fake_tx("ann", Moment.epoch())
  add_folder(edit state, "bo", "home")
  state.remove_member(edit tx, "ann")
  expect state.folders.all().keys() == ["home"] and state.devices.size() == 0
}

test "a removed folder's rows are swept away in batches, and no others are" {
  var state = sample_state(), tx = saved_state.fake_tx("ann", Moment.epoch())
  (content, bytes) = (samples.content_of("1"), attachments.fake_file("1"))
  add_folder(edit state, "ann", "home")
  store_file(edit state, "home")
  for i in 0..=rows_per_sweep {
    state.files.put(("work", "{i}"), StoredFile { bytes })
    commit_file(edit state, "work", "readme", "{i}")
    state.agreed.put(("kiosk", "{i}"), content)
    state.deferred.put(("kiosk", "{i}"), Deferred { before: content, after: none })
    state.uploads.put(("laptop", "{i}"), Upload { content, bytes: none })
  }

  state.remove_folder(edit tx, "work")
  for _ in 0..3 {
    expect state.leftovers.size() == 3
    for id in state.leftovers.all().keys() { state.sweep(edit tx, id) }
  }

  expect state.leftovers.size() == 0 and state.agreed.size() == 0 and state.uploads.size() == 0
  expect state.deferred.size() == 0
  expect state.files.all().keys() == [("home", "a")]
  expect state.history.commits.size() == 1 and state.history.replaced.size() == 1
  expect state.history.spans.size() == 1 and state.history.kept.size() == 0
}
