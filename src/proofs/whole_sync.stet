// Joins the claims about each stage of a sync.
part of whole_sync

proof fn records_follow(
  before: State,
  after: State,
  device: Str,
  changes: [Change],
  from: Listing,
  to: Listing,
) {
  require before.records(device, from), are_changes(changes, from, to)
  require sync.has_agreed(before, after, device, changes)
  claim after.records(device, to)
}

proof fn files_follow(
  before: State,
  after: State,
  folder: Str,
  changes: [Change],
  from: Listing,
  to: Listing,
) {
  require before.stores(folder, from), are_changes(changes, from, to)
  require sync.has_stored(before, after, folder, changes)
  claim after.stores(folder, to)
}

proof fn steps_have_one_end(disk: Listing, steps: [Step], a: Listing, b: Listing) {
  require lead_to(disk, steps, a), lead_to(disk, steps, b)
  claim a == b
}

// A plan that leaves the disk as it is needs no `finish`.
proof fn idle_plan_agrees(first: Situation, plan: Plan) {
  require first.can_exist(), first.is_solved_by(plan), first.is_recorded_by(plan)
  require plan.disk == first.local
  claim plan.agreed_at_commit == plan.agreed_at_finish

  prove every path: Text {
    plan.agreed_at_commit.get(path) == plan.agreed_at_finish.get(path)
  }
}

proof fn ends_up_to_date(first: Situation, plan: Plan, next: Situation) {
  require first.can_exist(), first.is_solved_by(plan)
  require next.access == first.access, identical(next.skip, first.skip)
  require next.local == plan.disk, next.stored == first.stored_after(plan)
  require every path, content in next.agreed {
    first.skip.has(path) or (next.local.get(path) == content and next.stored.has(path))
  }

  claim next.is_up_to_date()

  (local, skip) = (first.local, first.skip)
  listings.limits_ignore_order(next.local, plan.disk)
  prove every path: Text {
    is_out_of_reach(next.local, next.skip, path) == is_out_of_reach(local, skip, path)
  }

  prove every path: Text {
    if is_out_of_reach(local, skip, path) and not skip.has(path) { not local.has(path) }
  }

  prove merge.is_unchanged(plan.merged, next.local, next.stored, next.skip)
}

// What's saved once the plan has been carried out.
spec fn has_ended(
  state: State,
  device: Enrolled,
  first: Situation,
  plan: Plan,
  deferred: [Change],
) -> Bool {
  state.stores(device.folder, first.stored_after(plan))
    and state.records(device.id, plan.agreed_at_finish)
    and sync.has_deferred(state, device.id, deferred)
    and state.plan_of(device.id) is some(saved)
    and saved.agreed_at_finish.is_empty()
}

// What the device's next listing then finds.
spec fn is_settled(first: Situation, plan: Plan, next: Situation) -> Bool {
  next.is_up_to_date() and every path: Text {
    (if first.skip.has(path) { next.agreed.get(path) == first.agreed.get(path) })
      and (if next.local.has(path) { first.local.has(path) or plan.merged.has(path) })
      and if next.stored.has(path) { first.stored.has(path) or plan.merged.has(path) }
  }
}

proof fn ends_settled(
  at_start: State,
  state: State,
  device: Enrolled,
  first: Situation,
  plan: Plan,
  deferred: [Change],
  recorded: Listing,
  next: Situation,
) {
  require first.can_exist(), first.is_solved_by(plan), first.is_recorded_by(plan)
  require has_ended(state, device, first, plan, deferred)
  require sync.stay_deferred(deferred, at_start, device.id, first.skip)
  require state.records(device.id, recorded), first.access == device.access, next.local == plan.disk
  require identical(next, sync.situation_of(state, device, recorded, next.local, first.skip))
  claim next.stored == first.stored_after(plan) and is_left_alone(first, next)
  claim is_settled(first, plan, next)

  prove every path: Text { next.stored.get(path) == first.stored_after(plan).get(path) }
  prove every path: Text { recorded.get(path) == plan.agreed_at_finish.get(path) }
  prove every path: Text {
    every content: Content {
      first.skip.has(path) or not sync.defers_version(state, device.id, path, content)
    }
  }

  ends_up_to_date(first, plan, next)
}

proof fn defers_no_more(
  state: State,
  device: Enrolled,
  first: Situation,
  plan: Plan,
  deferred: [Change],
  still_deferred: [Change],
  skip: Skip,
) {
  require has_ended(state, device, first, plan, deferred)
  require sync.stay_deferred(still_deferred, state, device.id, skip)
  claim every change in still_deferred { deferred.has(change) }
}

proof fn share_cannot_rise(
  first: Situation,
  plan: Plan,
  deferred: [Change],
  earlier: Set<Text>,
  next: Situation,
  next_plan: Plan,
  still_deferred: [Change],
  later: Set<Text>,
) {
  require is_settled(first, plan, next), identical(next.skip, first.skip)
  require merge.is_unchanged(next_plan.merged, next.local, next.stored, next.skip)
  require every change in still_deferred { deferred.has(change) }
  require every path: Text {
    earlier.has(path) == sync.is_in_share(first, plan, deferred, path)
  }

  require every path: Text {
    later.has(path) == sync.is_in_share(next, next_plan, still_deferred, path)
  }

  claim quotas.weight_of(later.keys()) <= quotas.weight_of(earlier.keys())

  prove every path in later { earlier.has(path) }

  quotas.fewer_weigh_less(later.keys(), earlier.keys())
}
