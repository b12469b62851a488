// The stages of a sync, as reads and edits of the stored data. A plan is drafted and saved, its
// bytes are transferred, and it's committed and finished. This file saves and finishes it.
part sync/drafts, sync/transfers, sync/commits, sync/quotas, sync_rules

import error
import system
import server/attachments
import ./access { Enrolled, OwnVersion, Writer }
import ./agreement { DeferredChanges }
import ./history { Counts, NewCommit }
import ./listings { Change, Content, Listing, are_changes, touches }
import ./planner { Plan, Situation }
import ./quotas { Quotas }
import ./restoring { Selection }
import ./skips { Skip }
import ./state {
  Deferred, Folder, Leftovers, PlanRow, SavedPlan, Share, Stage, State, StoredFile, Upload,
  content_of, is_content,
}
import ./steps { Step }
import ./versions

// Makes this the device's plan, in place of any earlier one, and returns its id. Returns none if
// the earlier one has moved on, since the draft's changes only fit the agreed listing that it read.
pub fn save(edit state: State, device: Enrolled, drafted: Draft, id: Str, limits: Quotas) -> Text? {
  spec is_current = progress(old state, device) == drafted.follows
  spec fits = has_room_for_share(old state, device, drafted.share, limits)
  spec is_let_off = (old state).lacks_own_work(device.id) and drafted.changes_nothing()
  claim fails == (is_current and not fits and not is_let_off)
  claim if succeeds { (result is not none) == is_current }
  claim if succeeds and is_current {
    has_agreed(old state, state, device.id, drafted.agreed_now)
      and has_deferred(state, device.id, drafted.deferred)
      and state.plan_of(device.id) == SavedPlan { ..drafted.plan, id }
      and if fits {
        has_taken_share(old state, state, device, drafted.share)
      } else {
        identical(state.shares, (old state).shares)
      }
  } else {
    identical(state, old state)
  }

  // The rest is for the proofs of State.rules.
  claim if succeeds and is_current { state.plans.differs_only_at((old state).plans, device.id) }
  claim every key: (Text, Text) {
    key.0 == device.id or identical(state.agreed.row(key), (old state).agreed.row(key))
  }

  claim every key: (Text, Text) {
    key.0 == device.id or identical(state.deferred.row(key), (old state).deferred.row(key))
  }

  claim only_expects(old state, state, device.id)

  if progress(state, device) != drafted.follows { return none }

  take_share(edit state, device, drafted, limits)
  agree(edit state, device, drafted.agreed_now)
  defer(edit state, device, drafted.deferred)
  state.plans.put(device.id, PlanRow(SavedPlan { ..drafted.plan, id }))
  expect_uploads(edit state, device, drafted.steps)
  id
}

// Records that the device has carried out every step. Finishing again does nothing.
pub fn finish(edit state: State, device: Enrolled, id: Str) {
  claim succeeds
    == ((old state).plan_of(device.id) is some(saved)
      and saved.id == id
      and saved.stage is not :planned)
  claim if succeeds and (old state).plan_of(device.id) is some(saved) {
    has_agreed(old state, state, device.id, saved.agreed_at_finish)
      and state.plan_of(device.id) == SavedPlan { ..saved, stage: :finished, agreed_at_finish: [] }
  }

  plan = latest_plan(state, device, id)
  if plan.stage is :planned {
    fail error.conflict("Commit the plan first.", code: "not_committed")
  }

  agree(edit state, device, plan.agreed_at_finish)
  state.plans.put(device.id, PlanRow(SavedPlan { ..plan, stage: :finished, agreed_at_finish: [] }))
}

fn latest_plan(state: State, device: Enrolled, id: Str) -> SavedPlan {
  if state.plans.get(device.id)?.plan is some(plan) and plan.id == id { return plan }
  fail error.new(404, "That isn't this device's latest plan.", code: "not_found")
}

fn progress(state: State, device: Enrolled) -> (Text, Stage)? {
  claim match state.plan_of(device.id) {
    some(saved) => result is some((id, stage)) and id == saved.id and stage == saved.stage
    none => result is none
  }

  state.plans.read(device.id, row => (copy row.plan.id, row.plan.stage))
}

fn agree(edit state: State, device: Enrolled, changes: [Change]) {
  claim has_agreed(old state, state, device.id, changes)
  claim every key: (Text, Text) {
    key.0 == device.id or identical(state.agreed.row(key), (old state).agreed.row(key))
  }

  for change in changes {
    match change.after {
      some(content) => state.agreed.put((device.id, change.path), content)
      none => state.agreed.remove((device.id, change.path))
    }
  }
}

// Makes these the device's rows of deferred changes. Most may be saved already.
fn defer(edit state: State, device: Enrolled, changes: [Change]) {
  claim has_deferred(state, device.id, changes)
  claim every key: (Text, Text) {
    key.0 == device.id or identical(state.deferred.row(key), (old state).deferred.row(key))
  }

  skipped = Set.of(changes.map(change => copy change.path))
  keys = state.deferred.all().under(device.id).keys()
  for done, key in keys {
    invariant every path: Text {
      state.deferred.row((device.id, path)) is none
        or skipped.has(path)
        or keys[done..].has((device.id, path))
    }

    if not skipped.has(key.1) { state.deferred.remove(key) }
  }

  for done, Change { path, before, after } in changes {
    invariant every other: Text {
      row = state.deferred.row((device.id, other))
      if touches(changes[..done], other) {
        row is some(saved)
          and changes.has(Change { path: other, before: saved.before, after: saved.after })
      } else {
        row is none or skipped.has(other)
      }
    }

    row = Deferred { before, after }
    if state.deferred.get((device.id, path)) != row { state.deferred.put((device.id, path), row) }
  }
}
