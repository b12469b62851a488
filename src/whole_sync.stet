// SPEC.md's promises, proved of the functions that the routes call. Nothing runs this.
part proofs/whole_sync

import server/store
import ./access { Enrolled }
import ./listings { Change, Content, Listing, are_changes }
import ./merge
import ./merge_rules { is_out_of_reach }
import ./planner { Plan, Situation }
import ./quotas { Quotas }
import ./skips { Skip }
import ./state { State, Upload }
import ./step_rules { lead_to }
import ./steps { Step }
import ./sync

// Whether both sides have just what they had at every skipped path.
spec fn is_left_alone(first: Situation, next: Situation) -> Bool {
  every path: Text {
    if first.skip.has(path) {
      next.local.get(path) == first.local.get(path)
        and next.stored.get(path) == first.stored.get(path)
    }
  }
}

// A device lists `local`, uploads whatever it likes, takes its steps and is left with `disk`.
// Unless it's refused, that's a right merge, it's what is stored, no skipped path has changed, and
// the next listing with that `skip` is accepted with no steps, even if the quotas have been lowered
// meanwhile.
pub fn keeps_its_promises(
  edit state: State,
  user_id: Str,
  local: Listing,
  skip: Skip,
  id: Str,
  take uploads: store.Table<(Text, Text), Upload>,
  disk: Listing,
  now: Moment,
  limits: Quotas,
  later_limits: Quotas,
) -> ProofOnly<Bool> fails nothing {
  claim result

  device = access.device(state, user_id) catch _ { return proof_only(true) }
  recorded = state.agreed_listing(device.id)
  first = sync.situation_of(state, device, recorded, local, skip)
  drafted = sync.draft(state, device, local, skip) catch _ { return proof_only(true) }
  plan = planner.plan(first) catch _ { return proof_only(false) }

  spec at_start = state
  saved_id = sync.save(edit state, device, drafted, id, limits) catch _ { return proof_only(true) }
  if saved_id is none { return proof_only(false) }
  spec once_saved = if plan.steps.has(:commit) { first.agreed } else { plan.agreed_at_commit }
  proof records_follow(at_start, state, device.id, drafted.agreed_now, recorded, once_saved)
  if drafted.steps.has(:commit) {
    state.uploads = uploads
    spec before_commit = state
    prove device.access is :read_write
    writer = access.writer(state, user_id) catch _ { return proof_only(false) }
    sync.commit(edit state, writer, id, now, limits) catch _ { return proof_only(true) }
    proof records_follow(
      before_commit, state, device.id, drafted.plan.agreed_at_commit, once_saved,
      plan.agreed_at_commit,
    )
    proof files_follow(
      before_commit, state, device.folder, plan.stored_changes, first.stored, plan.merged,
    )
  }

  prove state.records(device.id, plan.agreed_at_commit)
  if drafted.steps.has(:finish) {
    spec before_finish = state
    prove state.plan_of(device.id) is some(saved) and saved.id == id and saved.stage is :committed
    sync.finish(edit state, device, id) catch _ { return proof_only(false) }
    proof records_follow(
      before_finish, state, device.id, drafted.plan.agreed_at_finish, plan.agreed_at_commit,
      plan.agreed_at_finish,
    )
  }

  spec is_carried_out = first.can_exist() and lead_to(local, drafted.steps, disk)
  prove if is_carried_out {
    disk == plan.disk and has_ended(state, device, first, plan, drafted.deferred)
  } by {
    steps_have_one_end(local, plan.steps, plan.disk, disk)
    if not plan.steps.has(:finish) {
      planner.idle_steps_change_nothing(local, plan.steps, plan.disk)
      idle_plan_agrees(first, plan)
      prove drafted.plan.agreed_at_finish.is_empty()

      // With no finish, what was agreed at the commit is final.
      records_follow(
        state, state, device.id, drafted.plan.agreed_at_finish, plan.agreed_at_commit,
        plan.agreed_at_finish,
      )
    }

    if not plan.steps.has(:commit) {
      // With no commit, the stored files are the merge already.
      files_follow(
        at_start,
        state,
        device.folder,
        plan.stored_changes,
        first.stored,
        first.stored_after(plan),
      )
    }

    prove state.stores(device.folder, first.stored_after(plan))
    prove state.records(device.id, plan.agreed_at_finish)
    prove sync.has_deferred(state, device.id, drafted.deferred)
  }

  next = sync.situation_of(state, device, state.agreed_listing(device.id), disk, skip)
  spec is_right = first.is_solved_by(plan)
    and disk == plan.disk
    and next.stored == first.stored_after(plan)
    and is_left_alone(first, next)
  prove if is_carried_out { is_right and is_settled(first, plan, next) } by {
    ends_settled(
      at_start,
      state,
      device,
      first,
      plan,
      drafted.deferred,
      state.agreed_listing(device.id),
      next,
    )
  }

  again = sync.draft(state, device, disk, skip) catch _ { return proof_only(not is_carried_out) }
  next_plan = planner.plan(next) catch _ { return proof_only(false) }
  earlier = sync.paths_in_share(first, plan, drafted.deferred)
  later = sync.paths_in_share(next, next_plan, again.deferred)
  prove if is_carried_out { again.share <= drafted.share } by {
    defers_no_more(state, device, first, plan, drafted.deferred, again.deferred, skip)
    share_cannot_rise(
      first, plan, drafted.deferred, earlier, next, next_plan, again.deferred, later,
    )
  }

  is_accepted = (sync.save(edit state, device, again, id, later_limits) is not none) catch _ {
    false
  }

  // The exception that state/older_data.stet describes is only tested.
  spec is_from_old_data = at_start.lacks_own_work(device.id)
  proof_only(
    if is_carried_out {
      is_right and again.steps.is_empty() and (is_accepted or is_from_old_data)
    }
  )
}
