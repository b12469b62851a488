// Joins the claims about each stage of a sync.
part of whole_sync

proof fn records_follow(
  before: State,
  after: State,
  device: Str,
  changes: [Change],
  from: Listing,
  to: Listing,
) {
  require before.records(device, from), are_changes(changes, from, to)
  require sync.has_agreed(before, after, device, changes)
  claim after.records(device, to)
}

proof fn files_follow(
  before: State,
  after: State,
  folder: Str,
  changes: [Change],
  from: Listing,
  to: Listing,
) {
  require before.stores(folder, from), are_changes(changes, from, to)
  require sync.has_stored(before, after, folder, changes)
  claim after.stores(folder, to)
}

proof fn steps_have_one_end(disk: Listing, steps: [Step], a: Listing, b: Listing) {
  require lead_to(disk, steps, a), lead_to(disk, steps, b)
  claim a == b
}

// Steps have only one outcome, so it's the one that the plan promised.
proof fn disk_is_the_merge(first: Situation, plan: Plan, disk: Listing) {
  require first.can_exist(), first.is_solved_by(plan.steps, plan.stored_changes)
  require lead_to(first.local, plan.steps, disk)
  claim first.ends_with(plan.steps, plan.stored_changes, disk)

  prove every files: Listing {
    if first.ends_with(plan.steps, plan.stored_changes, files) {
      first.ends_with(plan.steps, plan.stored_changes, disk)
    }
  } by {
    listings.limits_ignore_order(files, disk)
    merges_ignore_order(files, disk, first.agreed, first.local, first.stored, first.skip)
  }
}

proof fn stored_is_the_merge(
  state: State,
  folder: Str,
  first: Situation,
  plan: Plan,
  disk: Listing,
  stored: Listing,
) {
  require first.ends_with(plan.steps, plan.stored_changes, disk)
  require are_changes(plan.stored_changes, first.stored, plan.agreed_at_finish)
  require state.stores(folder, plan.agreed_at_finish), state.stores(folder, stored)
  claim stored == if first.access is :read_write { disk } else { first.stored }
}

proof fn merges_ignore_order(
  files: Listing,
  same: Listing,
  agreed: Listing,
  local: Listing,
  stored: Listing,
  skip: Skip,
) {
  require every path: Text { files.get(path) == same.get(path) }
  claim if is_merge(files, agreed, local, stored, skip) {
    is_merge(same, agreed, local, stored, skip)
  }

  claim if is_one_way_merge(files, agreed, local, stored, skip) {
    is_one_way_merge(same, agreed, local, stored, skip)
  }
}

proof fn ends_up_to_date(first: Situation, plan: Plan, next: Situation) {
  require first.ends_with(plan.steps, plan.stored_changes, next.local), next.access == first.access
  require next.stored == if first.access is :read_write { next.local } else { first.stored }
  require if first.access is :read_only {
    every path: Text { next.stored.has(path) or not next.agreed.has(path) }
  }

  claim next.is_up_to_date()
}
