// Drafts a plan from a device's listing and the stored data, and changes nothing.
part of sync

// A plan that hasn't been saved. Planning takes too long to do inside a change.
pub data Draft {
  steps: List<Step>,
  plan: SavedPlan,
  agreed_now: List<Change>,
  deferred: List<Change>,  // Those that stay deferred, since this listing skips their paths.
  share: Size,
  follows: (Text, Stage)?,  // The device's previous plan, and how far it had got.
}

fn Draft.changes_nothing(self) -> Bool { @steps.is_empty() and @agreed_now.is_empty() }

pub fn draft(state: State, device: Enrolled, local: Listing, skip: Skip) -> Draft {
  spec on_record = state.agreed_listing(device.id)
  spec now = situation_of(state, device, on_record, local, skip)
  claim if now.is_up_to_date() { succeeds and result.steps.is_empty() }
  claim succeeds == (planner.plan(now) succeeds)
  claim if succeeds {
    is_draft_of(result, planner.plan(now), on_record, now.agreed)
  }

  claim if succeeds {
    state.folders.row(device.folder)?.version == result.plan.folder_version
      and result.follows == progress(state, device)
  }

  // No deferred change at a skipped path is forgotten.
  claim if succeeds { stay_deferred(result.deferred, state, device.id, skip) }

  claim if succeeds {
    result.share == quotas.weight_of(paths_in_share(now, planner.plan(now), result.deferred).keys())
  }

  recorded = state.agreed_listing(device.id)
  situation = situation_of(state, device, recorded, local, skip)
  plan = planner.plan(situation) catch planner.TooManyFiles(_) {
    fail error.conflict("The merged folder would have too many files.", code: "too_many_files")
  }

  deferred = deferred_again(state, device, skip)

  // A plan with nothing to commit is committed as it's saved.
  needs_commit = not plan.stored_changes.is_empty()
  agreed_now = if needs_commit { situation.agreed } else { plan.agreed_at_commit }
  Draft {
    steps: plan.steps,
    plan: SavedPlan {
      id: "",
      stage: if needs_commit { :planned } else { :committed },
      folder_version: state.folder(device.folder).version,
      stored_changes: plan.stored_changes,
      agreed_at_commit: listings.changes(agreed_now, plan.agreed_at_commit),
      agreed_at_finish: listings.changes(plan.agreed_at_commit, plan.agreed_at_finish),
      freed_bytes: turnover(state, device.folder, plan.stored_changes).freed,
    },
    agreed_now: listings.changes(recorded, agreed_now),
    deferred,
    share: quotas.weight(paths_in_share(situation, plan, deferred).keys()),
    follows: progress(state, device),
  }
}

pub fn situation_of(
  state: State,
  device: Enrolled,
  recorded: Listing,
  local: Listing,
  skip: Skip,
) -> Situation {
  claim result.access == device.access
    and identical(result.local, local)
    and identical(result.skip, skip)
  claim state.stores(device.folder, result.stored)
  claim identical(
    result.agreed,
    agreement.catch_up(recorded, deferred_changes(state, device), local, result.stored, skip),
  )

  // Nothing counts as agreed unless it's on record, is stored, or is in a deferred change.
  claim every path, content in result.agreed {
    recorded.get(path) == content
      or result.stored.get(path) == content
      or defers_version(state, device.id, path, content)
  }

  claim every path: Text {
    if skip.has(path) { result.agreed.get(path) == recorded.get(path) }
  }

  claim every path, content in result.agreed {
    recorded.get(path) == content or local.get(path) == content
  }

  stored = state.stored_listing(device.folder)
  uploads = state.uploads.all().under(device.id).values()
  Situation {
    device: device.name,
    access: device.access,
    agreed: agreement.catch_up(recorded, deferred_changes(state, device), local, stored, skip),
    local,
    stored,
    skip,
    uploaded: Set.of(
      uploads.filter(upload => upload.bytes is not none).map(upload => upload.content)
    ),
  }
}

fn deferred_changes(state: State, device: Enrolled) -> DeferredChanges {
  claim every change: Change {
    result.all.has(change) == is_deferred(state, device.id, change)
  }

  claim result.all == state.deferred_rows(device.id) + result.of_latest_plan()

  // A device only edits its files between the commit and the finish.
  claim match state.plan_of(device.id) {
    some(saved) if saved.stage is :committed => result.of_latest_plan() == saved.agreed_at_finish
    else => result.of_latest_plan().is_empty()
  }

  earlier = state.deferred_rows(device.id)
  if state.plans.get(device.id)?.plan is some(plan) and plan.stage is :committed {
    return DeferredChanges(earlier, plan.agreed_at_finish)
  }

  DeferredChanges(earlier, [])
}

fn deferred_again(state: State, device: Enrolled, skip: Skip) -> List<Change> {
  claim stay_deferred(result, state, device.id, skip)

  var changes = deferred_changes(state, device).all
  changes.retain(change => skip.covers(change.path))
  changes
}
