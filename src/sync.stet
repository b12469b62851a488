// The stages of a sync, as reads and edits of the stored data.
import error
import server/attachments
import ./access { Enrolled, Writer }
import ./agreement
import ./listings { Change, Content, Listing }
import ./planner { Situation }
import ./state { Folder, SavedPlan, Stage, State, StoredFile, Upload, content_of }
import ./steps { Step }

// A plan that hasn't been saved. Planning takes too long to do inside a change.
pub data Draft {
  steps: List<Step>,
  plan: SavedPlan,
  agreed_now: List<Change>,
  follows: (Text, Stage)?,  // The device's previous plan, and how far it had got.
}

pub fn draft(state: State, device: Enrolled, local: Listing) -> Draft {
  (recorded, stored) = (state.agreed_listing(device.id), state.stored_listing(device.folder))
  agreed = agreement.catch_up(recorded, unfinished_changes(state, device), local, stored)
  uploads = state.uploads.all().under(device.id).values()
  situation = Situation {
    device: device.name,
    access: device.access,
    agreed,
    local,
    stored,
    uploaded: Set.of(
      uploads.filter(upload => upload.bytes is not none).map(upload => upload.content)
    ),
  }

  plan = planner.plan(situation) catch planner.TooManyFiles(_) {
    fail error.conflict("The merged folder would have too many files.", code: "too_many_files")
  }

  // A plan with nothing to commit is committed as it's saved.
  needs_commit = not plan.stored_changes.is_empty()
  agreed_now = if needs_commit { agreed } else { plan.agreed_at_commit }
  Draft {
    steps: plan.steps,
    plan: SavedPlan {
      id: "",
      stage: if needs_commit { :planned } else { :committed },
      folder_version: state.folder(device.folder).version,
      stored_changes: plan.stored_changes,
      agreed_at_commit: listings.changes(agreed_now, plan.agreed_at_commit),
      agreed_at_finish: listings.changes(plan.agreed_at_commit, plan.agreed_at_finish),
    },
    agreed_now: listings.changes(recorded, agreed_now),
    follows: progress(state, device),
  }
}

fn unfinished_changes(state: State, device: Enrolled) -> List<Change> {
  plan = state.plans.get(device.id) else return []
  if plan.stage is :committed { plan.agreed_at_finish } else { [] }
}

// Makes this the device's plan, in place of any earlier one, and returns its id. Returns none if
// the earlier one has moved on, since the draft's changes only fit the agreed listing that it read.
pub fn save(edit state: State, device: Enrolled, drafted: Draft, id: Str) -> Text? {
  if progress(state, device) != drafted.follows { return none }

  agree(edit state, device, drafted.agreed_now)
  state.plans.put(device.id, SavedPlan { ..drafted.plan, id })
  expect_uploads(edit state, device, drafted.steps)
  id
}

// Bytes that arrived for the previous plan are kept if this one needs them too.
fn expect_uploads(edit state: State, device: Enrolled, steps: [Step]) {
  var wanted = Map<Text, Content>()
  for step in steps {
    if step is :upload(upload) {
      wanted[upload.sha256] = Content { size: upload.size, sha256: upload.sha256 }
    }
  }

  for (key, upload) in state.uploads.all().under(device.id).to_list() {
    if wanted.get(key.1) != upload.content { state.uploads.remove(key) }
  }

  for sha256, content in wanted {
    if not state.uploads.has((device.id, sha256)) {
      state.uploads.insert((device.id, sha256), Upload { content, bytes: none })
    }
  }
}

// Fails unless the device's plan is to upload this content.
pub fn wanted_size(state: State, writer: Writer, sha256: Str) -> Int {
  upload = state.uploads.get((writer.device.id, sha256))
    else fail error.new(404, "This device's plan has no such upload.", code: "not_wanted")
  upload.content.size
}

pub fn keep_upload(edit state: State, writer: Writer, sha256: Str, bytes: attachments.File) {
  if bytes.blob.size != wanted_size(state, writer, sha256) or bytes.sha256 != sha256 {
    fail error.new(422, "These aren't the bytes that were listed.", code: "wrong_content")
  }

  state.uploads.put((writer.device.id, sha256), Upload { content: content_of(bytes), bytes })
}

// Makes all of the plan's changes to the stored files. Committing again does nothing.
pub fn commit(edit state: State, writer: Writer, id: Str) {
  device = writer.device
  plan = latest_plan(state, device, id)
  if plan.stage is not :planned { return }
  folder = state.folder(device.folder)
  if folder.version != plan.folder_version {
    fail error.conflict("The folder has changed. Submit the listing again.", code: "stale")
  }

  // Find all of the bytes first, since some may only be in a file that's about to be removed.
  rows = plan.stored_changes.map(
    change => change.after.map(content => bytes_for(state, device, content))
  )
  for index, change in plan.stored_changes {
    match rows[index] {
      some(bytes) => state.files.put((device.folder, change.path), StoredFile { bytes })
      none => state.files.remove((device.folder, change.path))
    }
  }

  state.folders.put(device.folder, Folder { ..folder, version: folder.version + 1 })
  _ = state.uploads.remove_range(:under(device.id))
  agree(edit state, device, plan.agreed_at_commit)
  committed = SavedPlan { ..plan, stage: :committed, stored_changes: [], agreed_at_commit: [] }
  state.plans.put(device.id, committed)
}

// Records that the device has carried out every step. Finishing again does nothing.
pub fn finish(edit state: State, device: Enrolled, id: Str) {
  plan = latest_plan(state, device, id)
  if plan.stage is :planned {
    fail error.conflict("Commit the plan first.", code: "not_committed")
  }

  agree(edit state, device, plan.agreed_at_finish)
  state.plans.put(device.id, SavedPlan { ..plan, stage: :finished, agreed_at_finish: [] })
}

fn bytes_for(state: State, device: Enrolled, content: Content) -> attachments.File {
  found = state.stored_bytes(device.folder, content.sha256)
    else state.uploads.get((device.id, content.sha256))?.bytes
  if found is some(bytes) and content_of(bytes) == content { return bytes }
  fail error.conflict("Some of the plan's bytes haven't been uploaded.", code: "upload_missing")
}

fn latest_plan(state: State, device: Enrolled, id: Str) -> SavedPlan {
  if state.plans.get(device.id) is some(plan) and plan.id == id { return plan }
  fail error.new(404, "That isn't this device's latest plan.", code: "not_found")
}

fn progress(state: State, device: Enrolled) -> (Text, Stage)? {
  state.plans.read(device.id, plan => (copy plan.id, plan.stage))
}

fn agree(edit state: State, device: Enrolled, changes: [Change]) {
  for change in changes {
    match change.after {
      some(content) => state.agreed.put((device.id, change.path), content)
      none => state.agreed.remove((device.id, change.path))
    }
  }
}
