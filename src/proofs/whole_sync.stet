// Joins the claims about each stage of a sync.
part of whole_sync

proof fn records_follow(
  before: State,
  after: State,
  device: Str,
  changes: [Change],
  from: Listing,
  to: Listing,
) {
  require before.records(device, from), are_changes(changes, from, to)
  require sync.has_agreed(before, after, device, changes)
  claim after.records(device, to)
}

proof fn files_follow(
  before: State,
  after: State,
  folder: Str,
  changes: [Change],
  from: Listing,
  to: Listing,
) {
  require before.stores(folder, from), are_changes(changes, from, to)
  require sync.has_stored(before, after, folder, changes)
  claim after.stores(folder, to)
}

proof fn steps_have_one_end(disk: Listing, steps: [Step], a: Listing, b: Listing) {
  require lead_to(disk, steps, a), lead_to(disk, steps, b)
  claim a == b
}

proof fn ends_up_to_date(first: Situation, plan: Plan, next: Situation) {
  require first.can_exist(), first.is_solved_by(plan)
  require next.access == first.access, identical(next.skip, first.skip)
  require next.local == plan.files, next.stored == first.stored_after(plan)
  require every path, content in next.agreed {
    first.skip.has(path) or (next.local.get(path) == content and next.stored.has(path))
  }

  claim next.is_up_to_date()
}
