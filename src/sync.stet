// The stages of a sync, as reads and edits of the stored data.
part sync_commits, sync_quotas, sync_rules

import error
import system
import server/attachments
import ./access { Enrolled, OwnVersion, Writer }
import ./agreement
import ./history { Counts, NewCommit }
import ./listings { Change, Content, Listing, are_changes, touches }
import ./planner { Plan, Situation }
import ./quotas { Quotas }
import ./restoring { Selection }
import ./skips { Skip }
import ./state {
  Deferred, Folder, Leftovers, PlanRow, SavedPlan, Share, Stage, State, StoredFile, Upload,
  content_of, is_content,
}
import ./steps { Step }
import ./versions

// A plan that hasn't been saved. Planning takes too long to do inside a change.
pub data Draft {
  steps: List<Step>,
  plan: SavedPlan,
  agreed_now: List<Change>,
  deferred: List<Change>,
  share: Size,
  follows: (Text, Stage)?,  // The device's previous plan, and how far it had got.
}

fn Draft.changes_nothing(self) -> Bool { @steps.is_empty() and @agreed_now.is_empty() }

pub fn draft(state: State, device: Enrolled, local: Listing, skip: Skip) -> Draft {
  spec on_record = state.agreed_listing(device.id)
  spec now = situation_of(state, device, on_record, local, skip)
  claim if now.is_up_to_date() { succeeds and result.steps.is_empty() }
  claim succeeds == (planner.plan(now) succeeds)
  claim if succeeds {
    is_draft_of(result, planner.plan(now), on_record, now.agreed)
  }

  claim if succeeds {
    state.folders.row(device.folder)?.version == result.plan.folder_version
      and result.follows == progress(state, device)
  }

  // Nothing that a cut-off plan was to do at a skipped path is forgotten.
  claim if succeeds { are_deferred(result.deferred, state, device.id, skip) }

  claim if succeeds {
    result.share == quotas.weight_of(paths_in_share(now, planner.plan(now), result.deferred).keys())
  }

  recorded = state.agreed_listing(device.id)
  situation = situation_of(state, device, recorded, local, skip)
  plan = planner.plan(situation) catch planner.TooManyFiles(_) {
    fail error.conflict("The merged folder would have too many files.", code: "too_many_files")
  }

  deferred = still_in_doubt(state, device, skip)

  // A plan with nothing to commit is committed as it's saved.
  needs_commit = not plan.stored_changes.is_empty()
  agreed_now = if needs_commit { situation.agreed } else { plan.agreed_at_commit }
  Draft {
    steps: plan.steps,
    plan: SavedPlan {
      id: "",
      stage: if needs_commit { :planned } else { :committed },
      folder_version: state.folder(device.folder).version,
      stored_changes: plan.stored_changes,
      agreed_at_commit: listings.changes(agreed_now, plan.agreed_at_commit),
      agreed_at_finish: listings.changes(plan.agreed_at_commit, plan.agreed_at_finish),
      freed_bytes: turnover(state, device.folder, plan.stored_changes).freed,
    },
    agreed_now: listings.changes(recorded, agreed_now),
    deferred,
    share: quotas.weight(paths_in_share(situation, plan, deferred).keys()),
    follows: progress(state, device),
  }
}

pub fn situation_of(
  state: State,
  device: Enrolled,
  recorded: Listing,
  local: Listing,
  skip: Skip,
) -> Situation {
  claim result.access == device.access
    and identical(result.local, local)
    and identical(result.skip, skip)
  claim state.stores(device.folder, result.stored)
  claim identical(
    result.agreed,
    agreement.catch_up(
      recorded,
      state.deferred_changes(device.id),
      unfinished_changes(state, device),
      local,
      result.stored,
      skip,
    ),
  )

  // Nothing counts as agreed unless it's on record, is stored, or is in a plan that was cut off.
  claim every path, content in result.agreed {
    recorded.get(path) == content
      or result.stored.get(path) == content
      or was_cut_off_with(state, device.id, path, content)
  }

  claim every path: Text {
    if skip.has(path) { result.agreed.get(path) == recorded.get(path) }
  }

  claim every path, content in result.agreed {
    recorded.get(path) == content or local.get(path) == content
  }

  stored = state.stored_listing(device.folder)
  uploads = state.uploads.all().under(device.id).values()
  Situation {
    device: device.name,
    access: device.access,
    agreed: agreement.catch_up(
      recorded,
      state.deferred_changes(device.id),
      unfinished_changes(state, device),
      local,
      stored,
      skip,
    ),
    local,
    stored,
    skip,
    uploaded: Set.of(
      uploads.filter(upload => upload.bytes is not none).map(upload => upload.content)
    ),
  }
}

fn unfinished_changes(state: State, device: Enrolled) -> List<Change> {
  // A device only edits its files between the commit and the finish.
  claim match state.plan_of(device.id) {
    some(saved) if saved.stage is :committed => result == saved.agreed_at_finish
    else => result.is_empty()
  }

  plan = state.plans.get(device.id)?.plan else return []
  if plan.stage is :committed { plan.agreed_at_finish } else { [] }
}

// What cut-off plans were to do at skipped paths, where this listing can't show whether it was
// done.
fn still_in_doubt(state: State, device: Enrolled, skip: Skip) -> List<Change> {
  claim are_deferred(result, state, device.id, skip)

  var changes = state.deferred_changes(device.id) + unfinished_changes(state, device)
  prove every change: Change { changes.has(change) == is_in_doubt(state, device.id, change) }
  changes.retain(change => skip.covers(change.path))
  changes
}

// Makes this the device's plan, in place of any earlier one, and returns its id. Returns none if
// the earlier one has moved on, since the draft's changes only fit the agreed listing that it read.
pub fn save(edit state: State, device: Enrolled, drafted: Draft, id: Str, limits: Quotas) -> Text? {
  spec is_current = progress(old state, device) == drafted.follows
  spec fits = has_room(old state, device, drafted.share, limits)
  spec is_let_off = (old state).lacks_own_work(device.id) and drafted.changes_nothing()
  claim fails == (is_current and not fits and not is_let_off)
  claim if succeeds { (result is not none) == is_current }
  claim if succeeds and is_current {
    has_agreed(old state, state, device.id, drafted.agreed_now)
      and has_deferred(state, device.id, drafted.deferred)
      and state.plan_of(device.id) == SavedPlan { ..drafted.plan, id }
      and if fits {
        has_taken_share(old state, state, device, drafted.share)
      } else {
        identical(state.shares, (old state).shares)
      }
  } else {
    identical(state, old state)
  }

  // The rest is for the proofs of State.rules.
  claim if succeeds and is_current { state.plans.differs_only_at((old state).plans, device.id) }
  claim every key: (Text, Text) {
    key.0 == device.id or identical(state.agreed.row(key), (old state).agreed.row(key))
  }

  claim every key: (Text, Text) {
    key.0 == device.id or identical(state.deferred.row(key), (old state).deferred.row(key))
  }

  claim only_expects(old state, state, device.id)

  if progress(state, device) != drafted.follows { return none }

  take_share(edit state, device, drafted, limits)
  agree(edit state, device, drafted.agreed_now)
  defer(edit state, device, drafted.deferred)
  state.plans.put(device.id, PlanRow(SavedPlan { ..drafted.plan, id }))
  expect_uploads(edit state, device, drafted.steps)
  id
}

// Bytes that arrived for the previous plan are kept if this one needs them too. It doesn't if
// they've been stored since, and they'd then count twice against the quota.
fn expect_uploads(edit state: State, device: Enrolled, steps: [Step]) {
  claim only_expects(old state, state, device.id)

  var wanted = Map<Text, Content>()
  for step in steps {
    if step is :upload(upload) {
      wanted[upload.sha256] = Content { size: upload.size, sha256: upload.sha256 }
    }
  }

  for (key, upload) in state.uploads.all().under(device.id).to_list() {
    is_spare = upload.bytes is not none and state.stored_bytes(device.folder, key.1) is not none
    if is_spare or wanted.get(key.1) != upload.content { state.uploads.remove(key) }
  }

  for sha256, content in wanted {
    if not state.uploads.has((device.id, sha256)) {
      state.uploads.insert((device.id, sha256), Upload { content, bytes: none })
    }
  }
}

// Fails unless the device's plan is to upload this content.
pub fn wanted_size(state: State, writer: Writer, sha256: Str) -> Int {
  upload = state.uploads.get((writer.device.id, sha256))
    else fail error.new(404, "This device's plan has no such upload.", code: "not_wanted")
  upload.content.size
}

pub fn wrong_content() -> error.Error {
  error.new(422, "These aren't the bytes that were listed.", code: "wrong_content")
}

// `used` is the owner's stored bytes and all of their earlier uploads.
pub fn keep_upload(
  edit state: State,
  writer: Writer,
  sha256: Str,
  bytes: attachments.File,
  used: Size,
  limits: Quotas,
) {
  if bytes.blob.size != wanted_size(state, writer, sha256) or bytes.sha256 != sha256 {
    fail wrong_content()
  }

  // Bytes that are sent again take the place of the first ones.
  key = (writer.device.id, sha256)
  if state.uploads.get(key)?.bytes is none {
    check_upload(state, writer.device, bytes.blob.size, used, limits)
  }

  state.uploads.put(key, Upload { content: content_of(bytes), bytes })
}

// Content is gone once no stored file has it, so a 404 means that the device's plan is out of date.
pub fn bytes_to_send(state: State, device: Enrolled, sha256: Str) -> attachments.File {
  claim succeeds == any path: Text { state.bytes_at(device.folder, path)?.sha256 == sha256 }
  claim if succeeds { result.sha256 == sha256 }

  error.found(state.stored_bytes(device.folder, sha256))
}

// Makes all of the plan's changes to the stored files. Committing again does nothing. If this
// fails, the change that it's in has to be dropped.
pub fn commit(edit state: State, writer: Writer, id: Str, now: Moment, limits: Quotas) {
  claim succeeds == can_commit(old state, writer.device, id, limits)
  claim if succeeds and (old state).plan_of(writer.device.id) is some(saved) {
    if saved.stage is :planned {
      has_stored(old state, state, writer.device.folder, saved.stored_changes)
        and has_agreed(old state, state, writer.device.id, saved.agreed_at_commit)
        and state.plan_of(writer.device.id)
          == SavedPlan { ..saved, stage: :committed, stored_changes: [], agreed_at_commit: [] }
    } else {
      identical(state, old state)
    }
  }

  // The rest is for the proofs of State.rules.
  claim if succeeds {
    identical(state, old state) or only_commits(old state, state, writer.device)
  }

  device = writer.device
  plan = latest_plan(state, device, id)
  if plan.stage is not :planned { return }
  if state.folder(device.folder).version != plan.folder_version {
    fail error.conflict("The folder has changed. Submit the listing again.", code: "stale")
  }

  rows = bytes_for_all(state, device, plan.stored_changes)
  new = NewCommit { folder: device.folder, at: now, by: device.name }
  make_version(edit state, new, plan.stored_changes, rows, limits)
  _ = state.uploads.remove_range(:under(device.id))
  agree(edit state, device, plan.agreed_at_commit)
  committed = SavedPlan { ..plan, stage: :committed, stored_changes: [], agreed_at_commit: [] }
  state.plans.put(device.id, PlanRow(committed))
}

// Records that the device has carried out every step. Finishing again does nothing.
pub fn finish(edit state: State, device: Enrolled, id: Str) {
  claim succeeds
    == ((old state).plan_of(device.id) is some(saved)
      and saved.id == id
      and saved.stage is not :planned)
  claim if succeeds and (old state).plan_of(device.id) is some(saved) {
    has_agreed(old state, state, device.id, saved.agreed_at_finish)
      and state.plan_of(device.id) == SavedPlan { ..saved, stage: :finished, agreed_at_finish: [] }
  }

  plan = latest_plan(state, device, id)
  if plan.stage is :planned {
    fail error.conflict("Commit the plan first.", code: "not_committed")
  }

  agree(edit state, device, plan.agreed_at_finish)
  state.plans.put(device.id, PlanRow(SavedPlan { ..plan, stage: :finished, agreed_at_finish: [] }))
}

// These are all found before the commit, since some may only be in a file that it removes.
fn bytes_for_all(state: State, device: Enrolled, changes: [Change]) -> List<attachments.File?> {
  claim succeeds == has_all_bytes(state, device, changes)
  claim if succeeds { are_bytes_for(result, changes) }

  changes.map(change => change.after.map(content => bytes_for(state, device, content)))
}

fn bytes_for(state: State, device: Enrolled, content: Content) -> attachments.File {
  claim if succeeds { is_content(result, content) }

  found = find_bytes(state, device, content.sha256)
  if found is some(bytes) and content_of(bytes) == content { return bytes }
  fail error.conflict("Some of the plan's bytes haven't been uploaded.", code: "upload_missing")
}

fn find_bytes(state: State, device: Enrolled, sha256: Str) -> attachments.File? {
  // Knowing a checksum isn't enough to get another folder's bytes, or another device's upload.
  claim identical(result, state.uploads.row((device.id, sha256))?.bytes)
    or (result is not none
      and any path: Text { identical(result, state.bytes_at(device.folder, path)) })

  // `can_commit` goes by this function too, so it mustn't miss bytes that are here.
  claim if state.uploads.row((device.id, sha256))?.bytes is not none { result is not none }
  claim every path: Text {
    if state.bytes_at(device.folder, path)?.sha256 == sha256 { result?.sha256 == sha256 }
  }

  state.stored_bytes(device.folder, sha256) else state.uploads.get((device.id, sha256))?.bytes
}

fn latest_plan(state: State, device: Enrolled, id: Str) -> SavedPlan {
  if state.plans.get(device.id)?.plan is some(plan) and plan.id == id { return plan }
  fail error.new(404, "That isn't this device's latest plan.", code: "not_found")
}

fn progress(state: State, device: Enrolled) -> (Text, Stage)? {
  claim match state.plan_of(device.id) {
    some(saved) => result is some((id, stage)) and id == saved.id and stage == saved.stage
    none => result is none
  }

  state.plans.read(device.id, row => (copy row.plan.id, row.plan.stage))
}

fn agree(edit state: State, device: Enrolled, changes: [Change]) {
  claim has_agreed(old state, state, device.id, changes)
  claim every key: (Text, Text) {
    key.0 == device.id or identical(state.agreed.row(key), (old state).agreed.row(key))
  }

  for change in changes {
    match change.after {
      some(content) => state.agreed.put((device.id, change.path), content)
      none => state.agreed.remove((device.id, change.path))
    }
  }
}

// Makes these the device's deferred changes. Most may be saved already.
fn defer(edit state: State, device: Enrolled, changes: [Change]) {
  claim has_deferred(state, device.id, changes)
  claim every key: (Text, Text) {
    key.0 == device.id or identical(state.deferred.row(key), (old state).deferred.row(key))
  }

  skipped = Set.of(changes.map(change => copy change.path))
  keys = state.deferred.all().under(device.id).keys()
  for done, key in keys {
    invariant every path: Text {
      state.deferred.row((device.id, path)) is none
        or skipped.has(path)
        or keys[done..].has((device.id, path))
    }

    if not skipped.has(key.1) { state.deferred.remove(key) }
  }

  for done, Change { path, before, after } in changes {
    invariant every other: Text {
      row = state.deferred.row((device.id, other))
      if touches(changes[..done], other) {
        row is some(saved)
          and changes.has(Change { path: other, before: saved.before, after: saved.after })
      } else {
        row is none or skipped.has(other)
      }
    }

    row = Deferred { before, after }
    if state.deferred.get((device.id, path)) != row { state.deferred.put((device.id, path), row) }
  }
}
