// The stages of a sync, as reads and edits of the stored data.
import error
import ./access { Enrolled }
import ./listings { Change, Listing }
import ./planner { Situation }
import ./state { SavedPlan, Stage, State }
import ./steps { Step }

// A plan that hasn't been saved. Planning takes too long to do inside a change.
pub data Draft {
  steps: List<Step>,
  plan: SavedPlan,
  agreed_now: List<Change>,
  follows: (Text, Stage)?,  // The device's previous plan, and how far it had got.
}

pub fn draft(state: State, device: Enrolled, local: Listing) -> Draft {
  agreed = state.agreed_listing(device.id)
  situation = Situation {
    device: device.name,
    access: device.access,
    agreed,
    local,
    stored: state.stored_listing(device.folder),
  }

  plan = planner.plan(situation) catch planner.TooManyFiles(_) {
    fail error.conflict("The merged folder would have too many files.", code: "too_many_files")
  }

  // A plan with nothing to commit is committed as it's saved.
  needs_commit = not plan.stored_changes.is_empty()
  agreed_now = if needs_commit { agreed } else { plan.agreed_at_commit }
  Draft {
    steps: plan.steps,
    plan: SavedPlan {
      id: "",
      stage: if needs_commit { :planned } else { :committed },
      folder_version: state.version_of(device.folder),
      stored_changes: plan.stored_changes,
      agreed_at_commit: listings.changes(agreed_now, plan.agreed_at_commit),
      agreed_at_finish: listings.changes(plan.agreed_at_commit, plan.agreed_at_finish),
    },
    agreed_now: listings.changes(agreed, agreed_now),
    follows: progress(state, device),
  }
}

// Makes this the device's plan, in place of any earlier one.
pub fn save(edit state: State, device: Enrolled, drafted: Draft, id: Str) {
  // The draft has changes to the agreed listing, which only fit the one that it read.
  if progress(state, device) != drafted.follows {
    fail error.conflict("This device is syncing already. Submit its listing again.", code: "stale")
  }

  agree(edit state, device, drafted.agreed_now)
  state.plans.put(device.id, SavedPlan { ..drafted.plan, id })
}

fn progress(state: State, device: Enrolled) -> (Text, Stage)? {
  state.plans.read(device.id, plan => (copy plan.id, plan.stage))
}

fn agree(edit state: State, device: Enrolled, changes: [Change]) {
  for change in changes {
    match change.after {
      some(content) => state.agreed.put((device.id, change.path), content)
      none => state.agreed.remove((device.id, change.path))
    }
  }
}
