// Plans one sync of one device.
//
// A plan has two halves. First the server takes the device's changes, all at once, at the commit.
// Then the device takes the server's, a step at a time, and says when it has finished.
part proofs/planner

import ./conflict_names { DeviceName }
import ./edits { Deletion, Edits, Write }
import ./listings { Change, Content, Listing, are_changes, can_exist }
import ./merge { Merged }
import ./merge_rules {
  has_all_and_own_work, has_just_stored, is_merge, is_one_way_merge, is_out_of_reach, is_own_work,
  is_received,
}
import ./paths { Layout, clash }
import ./renames { Rename }
import ./skips { Skip }
import ./step_rules { are_in_order, avoids, edits_disk, edits_server, file_after, fits, lead_to }
import ./steps { Step }

pub type Access = read_write | read_only

pub data Situation {
  device: DeviceName,
  access: Access,
  agreed: Listing,
  local: Listing,
  stored: Listing,
  skip: Skip = Skip([]),
  uploaded: Set<Content> = Set(),  // What the device sent for a plan that it didn't commit.
}

pub data Plan {
  steps: List<Step>,
  merged: Listing,  // The files that it aims for, with the stored ones that the device skips.
  disk: Listing,  // What the device has once it has taken the steps.
  stored_changes: List<Change>,  // What the commit does. If it's empty, there's no commit step.

  // After the commit, the stored files include all that the device listed. So that listing is what
  // both sides have in common, however far the device gets with the other steps. Neither of these
  // changes what's agreed at a skipped path.
  agreed_at_commit: Listing,
  agreed_at_finish: Listing,
}

// The folder or the device would end up with more files than can be listed.
pub data TooManyFiles {}

pub spec fn Situation.can_exist(self) -> Bool { can_exist(@local) and can_exist(@stored) }

pub spec fn Situation.merges_to(self, merged: Listing) -> Bool {
  match @access {
    :read_write => is_merge(merged, @agreed, @local, @stored, @skip)
    :read_only => is_one_way_merge(merged, @agreed, @local, @stored, @skip)
  }
}

// Whether the plan's merge is right, the device has it after the steps, and the commit stores it.
// What's out of the device's reach stays as it is there, and the merge adds nothing there.
pub spec fn Situation.is_solved_by(self, plan: Plan) -> Bool {
  can_exist(plan.merged)
    and can_exist(plan.disk)
    and listings.fits_limits(plan.merged)
    and listings.fits_limits(plan.disk)
    and @merges_to(plan.merged)
    and is_received(plan.disk, plan.merged, @local, @skip)
    and merge.adds_within_reach(plan.merged, @local, @stored, @skip)
    and lead_to(@local, plan.steps, plan.disk)
    and are_changes(plan.stored_changes, @stored, @stored_after(plan))
}

pub spec fn Situation.stored_after(self, plan: Plan) -> Listing {
  if @access is :read_write { plan.merged } else { @stored }
}

// What's agreed at the commit is what the device listed, less any work that stays with it. At the
// finish, it's the stored files that the device has.
pub spec fn Situation.is_recorded_by(self, plan: Plan) -> Bool {
  every path: Text {
    stays = @access is :read_only and is_own_work(@agreed, @local, @stored, path)
    is_stored = @access is :read_write or @stored.has(path)
    if @skip.has(path) {
      plan.agreed_at_commit.get(path) == @agreed.get(path)
        and plan.agreed_at_finish.get(path) == @agreed.get(path)
    } else {
      plan.agreed_at_commit.get(path) == (if stays { none } else { @local.get(path) })
        and plan.agreed_at_finish.get(path) == if is_stored { plan.disk.get(path) } else { none }
    }
  }
}

pub spec fn Situation.merges_over_limits(self) -> Bool {
  any merged: Listing {
    @merges_to(merged) and any disk: Listing {
      is_received(disk, merged, @local, @skip)
        and not (listings.fits_limits(merged) and listings.fits_limits(disk))
    }
  }
}

// Whether a listing that the server accepts has the stored files within its reach. A read-only
// device may have more.
pub spec fn Situation.is_up_to_date(self) -> Bool {
  can_exist(@local)
    and listings.fits_limits(@local)
    and match @access {
      :read_write => has_just_stored(@agreed, @local, @stored, @skip)
      :read_only => has_all_and_own_work(@agreed, @local, @stored, @skip)
    }
    and any merged: Listing {
      listings.fits_limits(merged) and merge.is_unchanged(merged, @local, @stored, @skip)
    }
}

pub fn plan(situation: Situation) -> Plan {
  // `merges_over_limits` isn't enough, since a conflict copy could be given a name of any length.
  spec aim = merge_for(situation).files
  claim succeeds
    == (listings.fits_limits(aim)
      and listings.fits_limits(on_device(aim, situation.local, situation.skip)))

  claim if succeeds and situation.access is :read_only { result.stored_changes.is_empty() }
  claim if succeeds and situation.can_exist() {
    situation.is_solved_by(result) and every step in result.steps { avoids(step, situation.skip) }
  }

  claim if succeeds { situation.is_recorded_by(result) }
  claim if succeeds { are_in_order(result.steps) }
  claim if succeeds {
    result.steps.has(:commit) == not result.stored_changes.is_empty()
  }

  claim if fails and situation.can_exist() { situation.merges_over_limits() }
  claim if situation.is_up_to_date() { succeeds and result.steps.is_empty() }
  claim if succeeds and situation.is_up_to_date() {
    result.disk == situation.local
      and merge.is_unchanged(result.merged, situation.local, situation.stored, situation.skip)
  }

  claim if succeeds {
    are_changes(result.stored_changes, situation.stored, situation.stored_after(result))
  }

  Situation { local, skip, .. } = situation
  merged = merge_for(situation)
  proof nothing_to_receive(situation, merged.files, on_device(merged.files, local, skip))
  delivery = deliver(merged, local, skip)
  prove if situation.can_exist() {
    can_receive(local, delivery) and leaves_alone(delivery, local, skip)
  }

  Plan {
    steps: all_steps(steps_to_store(situation, merged.files), local, delivery),
    merged: merged.files,
    disk: delivery.disk,
    stored_changes: changes_to_store(situation, merged.files),
    agreed_at_commit: agreed_at_commit(situation),
    agreed_at_finish: agreed_at_finish(situation, delivery.disk),
  }
}

fn merge_for(situation: Situation) -> Merged {
  Situation { device, access, agreed, local, stored, skip, .. } = situation
  match access {
    :read_write => merge.both_ways(agreed, local, stored, skip, device)
    :read_only => merge.one_way(agreed, local, stored, skip, device)
  }
}

fn steps_to_store(situation: Situation, merged: Listing) -> List<Step> {
  Situation { access, local, stored, skip, uploaded, .. } = situation
  if access is :read_only { return [] }
  on_server = uploaded.union(Set.of(stored.values()))
  steps.for_server(edits.between(stored, merged), local, skip, on_server)
}

fn changes_to_store(situation: Situation, merged: Listing) -> List<Change> {
  if situation.access is :read_only { [] } else { listings.changes(situation.stored, merged) }
}

// A read-only device's own work is never agreed, here or at the finish, or the next plan would take
// the server to have deleted it.
fn agreed_at_commit(situation: Situation) -> Listing {
  Situation { access, agreed, local, stored, skip, .. } = situation
  var common = copy local
  if access is :read_only {
    work = merge.own_work(agreed, local, stored, skip)
    common.retain((path, _) => not work.has(path))
  }

  skip.undo(agreed, common)
}

fn agreed_at_finish(situation: Situation, disk: Listing) -> Listing {
  Situation { access, agreed, stored, skip, .. } = situation
  var common = copy disk
  if access is :read_only { common.retain((path, _) => stored.has(path)) }
  skip.undo(agreed, common)
}

// What a merge comes to on the device: the conflict copies to make, and the files to end up with.
// Those differ from the merged files only where skipping keeps them out of the device's reach.
data Delivery { copies: Map<Text, Text>, disk: Listing }

// Fails unless both the merged files and the device's could be listed.
fn deliver(merged: Merged, local: Listing, skip: Skip) -> Delivery {
  disk = on_device(merged.files, local, skip)
  if not (listings.is_within_limits(merged.files) and listings.is_within_limits(disk)) {
    fail TooManyFiles {}
  }

  Delivery { copies: merged.copies, disk }
}

// The device keeps its skipped files, so it can't be given a file that one of them is in the way
// of.
fn on_device(merged: Listing, local: Listing, skip: Skip) -> Listing {
  claim if can_exist(local) { is_received(result, merged, local, skip) }
  claim if can_exist(local) and can_exist(merged) { can_exist(result) }

  staying = Layout(skip.within(local).keys())
  prove every path: Text {
    staying.paths.has(path) == (local.has(path) and skip.has(path))
  }

  prove if can_exist(local) { staying.can_exist() }
  var files = copy merged
  files.retain((path, _) => staying.is_free(path))
  prove if can_exist(local) {
    every path: Text {
      skip.has(path)
        or files.get(path)
          == if is_out_of_reach(local, skip, path) { none } else { merged.get(path) }
    }
  }

  skip.undo(local, files)
}

fn all_steps(take sending: List<Step>, local: Listing, delivery: Delivery) -> List<Step> {
  proved require every step in sending { edits_server(step) }
  claim if can_receive(local, delivery) { lead_to(local, result, delivery.disk) }
  claim are_in_order(result)
  claim every step in result {
    (old sending).has(step) or step is :commit | :finish or receiving(local, delivery).has(step)
  }

  claim result.has(:commit) == not (old sending).is_empty()
  claim if (old sending).is_empty() and delivery.copies.is_empty() and delivery.disk == local {
    result.is_empty()
  }

  (first, second) = (ended_by(:commit, sending), receiving(local, delivery))
  spec at = first.size
  spec half = second
  all = first + ended_by(:finish, second)
  proof padded_leads(local, all, at, half, delivery.disk)
  all
}

spec fn can_receive(local: Listing, delivery: Delivery) -> Bool {
  can_exist(local) and can_exist(delivery.disk) and merge.copies_fit(delivery.copies, local)
}

spec fn leaves_alone(delivery: Delivery, local: Listing, skip: Skip) -> Bool {
  merge.copies_avoid(delivery.copies, skip) and every path: Text {
    if skip.has(path) { delivery.disk.get(path) == local.get(path) }
  }
}

// Conflict copies come first, so that the device's own work is safe before anything is replaced.
fn receiving(local: Listing, delivery: Delivery) -> List<Step> {
  claim every step in result { edits_disk(step) }
  claim every skip: Skip {
    if can_receive(local, delivery) and leaves_alone(delivery, local, skip) {
      every step in result { avoids(step, skip) }
    }
  }

  claim if can_receive(local, delivery) { lead_to(local, result, delivery.disk) }
  claim if delivery.copies.is_empty() and delivery.disk == local { result.is_empty() }

  copies = delivery.copies.map((from, to) => Rename { from, to, content: local[from] })
  prove if can_receive(local, delivery) { can_copy(local, copies) }
  moved = after_copies(local, copies)
  changes = edits.between(moved, delivery.disk)
  half = steps.for_device(copies, changes)
  prove if can_receive(local, delivery) { lead_to(local, half, delivery.disk) } by {
    take_all(local, half, copies, moved, changes, delivery.disk)
  }

  prove every skip: Skip {
    if can_receive(local, delivery) and leaves_alone(delivery, local, skip) {
      every step in half { avoids(step, skip) }
    }
  } by {
    prove every move in copies { not skip.has(move.from) and not skip.has(move.to) }

    device_steps_avoid(half, copies, changes, skip)
  }

  half
}

fn after_copies(local: Listing, copies: [Rename]) -> Listing {
  claim if can_copy(local, copies) { is_after_copies(result, local, copies) }
  claim if can_copy(local, copies) { edits.renames_fit([], copies, local, result) }
  claim if can_copy(local, copies) and can_exist(local) { can_exist(result) }
  claim if copies.is_empty() { result == local }

  var files = copy local
  for done, moved in copies {
    invariant if can_copy(local, copies) { is_after_copies(files, local, copies[..done]) }

    listings.set(edit files, moved.from, none)
    files[moved.to] = moved.content
  }

  files
}

fn ended_by(last: Step, take half: List<Step>) -> List<Step> {
  if half.is_empty() { half } else { half + [last] }
}
