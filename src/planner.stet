// Plans one sync of one device.
//
// A plan has two halves. First the server takes the device's changes, all at once, at the commit.
// Then the device takes the server's, a step at a time, and says when it has finished.
part proofs/planner

import ./conflict_names { DeviceName }
import ./edits { Deletion, Edits, Write }
import ./listings { Change, Content, Listing, are_changes, can_exist }
import ./merge { Merged }
import ./merge_rules { has_all_and_own_work, is_merge, is_own_work, is_one_way_merge }
import ./paths { clash }
import ./renames { Rename }
import ./skips { Skip }
import ./step_rules { are_in_order, edits_disk, edits_server, file_after, fits, lead_to }
import ./steps { Step }

pub type Access = read_write | read_only

pub data Situation {
  device: DeviceName,
  access: Access,
  agreed: Listing,
  local: Listing,
  stored: Listing,
  skip: Skip = Skip([]),
  uploaded: Set<Content> = Set(),  // What the device sent for a plan that it didn't commit.
}

pub data Plan {
  steps: List<Step>,
  files: Listing,                // What the device has once it has taken the steps.
  stored_changes: List<Change>,  // What the commit does. If it's empty, there's no commit step.

  // After the commit, the stored files include all that the device listed. So that listing is what
  // both sides have in common, however far the device gets with the other steps.
  agreed_at_commit: Listing,
  agreed_at_finish: Listing,
}

// The device would end up with more files than it can list.
pub data TooManyFiles {}

pub spec fn Situation.can_exist(self) -> Bool { can_exist(@local) and can_exist(@stored) }

// Whether `files` is a right merge, the device has it after the steps, and the commit stores it.
pub spec fn Situation.ends_with(
  self,
  all: [Step],
  stored_changes: [Change],
  files: Listing,
) -> Bool {
  can_exist(files)
    and listings.fits_limits(files)
    and lead_to(@local, all, files)
    and match @access {
      :read_write => is_merge(files, @agreed, @local, @stored, @skip)
        and are_changes(stored_changes, @stored, files)
      :read_only =>
        is_one_way_merge(files, @agreed, @local, @stored, @skip) and stored_changes.is_empty()
    }
}

pub spec fn Situation.is_solved_by(self, all: [Step], stored_changes: [Change]) -> Bool {
  if @can_exist() {
    any files: Listing { @ends_with(all, stored_changes, files) }
  }
}

pub spec fn Situation.merges_over_limits(self) -> Bool {
  any files: Listing {
    not listings.fits_limits(files) and match @access {
      :read_write => is_merge(files, @agreed, @local, @stored, @skip)
      :read_only => is_one_way_merge(files, @agreed, @local, @stored, @skip)
    }
  }
}

// Whether a listing that the server accepts has the stored files. A read-only device may have more.
pub spec fn Situation.is_up_to_date(self) -> Bool {
  can_exist(@local) and listings.fits_limits(@local) and match @access {
    :read_write => @local == @stored
    :read_only => has_all_and_own_work(@agreed, @local, @stored, @skip)
  }
}

pub fn plan(situation: Situation) -> Plan {
  // `merges_over_limits` isn't enough, since a conflict copy could be given a name of any length.
  claim succeeds == listings.fits_limits(match situation.access {
    :read_write => merge.both_ways(
      situation.agreed, situation.local, situation.stored, situation.skip, situation.device,
    ).files
    :read_only => merge.one_way(
      situation.agreed, situation.local, situation.stored, situation.skip, situation.device,
    ).files
  })

  claim if succeeds and situation.access is :read_only { result.stored_changes.is_empty() }
  claim if succeeds { situation.is_solved_by(result.steps, result.stored_changes) }
  claim if succeeds { are_in_order(result.steps) }
  claim if succeeds {
    result.steps.has(:commit) == not result.stored_changes.is_empty()
  }

  claim if fails and situation.can_exist() { situation.merges_over_limits() }
  claim if situation.is_up_to_date() { succeeds and result.steps.is_empty() }
  claim if succeeds and situation.is_up_to_date() { result.files == situation.local }
  claim if succeeds and situation.can_exist() {
    lead_to(situation.local, result.steps, result.files)
  }

  // What's agreed at the commit is what the device listed, less any work that stays with it. At the
  // finish, it's the stored files.
  claim if succeeds {
    every path: Text {
      stays = situation.access is :read_only
        and is_own_work(situation.agreed, situation.local, situation.stored, path)
      result.agreed_at_commit.get(path) == if stays { none } else { situation.local.get(path) }
    }
  }

  claim if succeeds {
    are_changes(result.stored_changes, situation.stored, result.agreed_at_finish)
  }

  match situation.access {
    :read_write => plan_both_ways(situation)
    :read_only => plan_one_way(situation)
  }
}

fn plan_both_ways(situation: Situation) -> Plan {
  proved require situation.access is :read_write
  claim if succeeds and situation.can_exist() {
    situation.ends_with(result.steps, result.stored_changes, result.agreed_at_finish)
  }

  claim if succeeds { are_in_order(result.steps) }
  claim if succeeds {
    result.steps.has(:commit) == not result.stored_changes.is_empty()
  }

  claim if fails and situation.can_exist() { situation.merges_over_limits() }
  claim if situation.is_up_to_date() { succeeds and result.steps.is_empty() }
  claim if succeeds and situation.is_up_to_date() { result.files == situation.local }
  claim if succeeds and situation.can_exist() {
    lead_to(situation.local, result.steps, result.files)
  }

  Situation { device, agreed, local, stored, skip, uploaded, .. } = situation
  merged = merge.both_ways(agreed, local, stored, skip, device)
  if not listings.is_within_limits(merged.files) { fail TooManyFiles {} }

  on_server = uploaded.union(Set.of(stored.values()))
  sending = steps.for_server(edits.between(stored, merged.files), local, on_server)
  Plan {
    steps: all_steps(sending, local, merged),
    files: merged.files,
    stored_changes: listings.changes(stored, merged.files),
    agreed_at_commit: local,
    agreed_at_finish: merged.files,
  }
}

// The device's own work is never agreed, or the next plan would take the server to have deleted it.
fn plan_one_way(situation: Situation) -> Plan {
  proved require situation.access is :read_only
  claim if succeeds { situation.is_solved_by(result.steps, result.stored_changes) }
  claim if succeeds { are_in_order(result.steps) }
  claim if succeeds {
    result.steps.has(:commit) == not result.stored_changes.is_empty()
  }

  claim if fails and situation.can_exist() { situation.merges_over_limits() }
  claim if situation.is_up_to_date() { succeeds and result.steps.is_empty() }
  claim if succeeds and situation.is_up_to_date() { result.files == situation.local }
  claim if succeeds and situation.can_exist() {
    lead_to(situation.local, result.steps, result.files)
  }

  Situation { device, agreed, local, stored, skip, .. } = situation
  merged = merge.one_way(agreed, local, stored, skip, device)
  if not listings.is_within_limits(merged.files) { fail TooManyFiles {} }

  work = merge.own_work(agreed, local, stored, skip)
  var received = copy local
  received.retain((path, _) => not work.has(path))
  Plan {
    steps: all_steps([], local, merged),
    files: merged.files,
    stored_changes: [],
    agreed_at_commit: received,
    agreed_at_finish: stored,
  }
}

fn all_steps(take sending: List<Step>, local: Listing, merged: Merged) -> List<Step> {
  proved require every step in sending { edits_server(step) }
  claim if can_receive(local, merged) { lead_to(local, result, merged.files) }
  claim are_in_order(result)
  claim result.has(:commit) == not (old sending).is_empty()
  claim if (old sending).is_empty() and merged.copies.is_empty() and merged.files == local {
    result.is_empty()
  }

  (first, second) = (ended_by(:commit, sending), receiving(local, merged))
  spec at = first.size
  spec half = second
  all = first + ended_by(:finish, second)
  proof padded_leads(local, all, at, half, merged.files)
  all
}

spec fn can_receive(local: Listing, merged: Merged) -> Bool {
  can_exist(local) and can_exist(merged.files) and merge.copies_fit(merged.copies, local)
}

// Conflict copies come first, so that the device's own work is safe before anything is replaced.
fn receiving(local: Listing, merged: Merged) -> List<Step> {
  claim every step in result { edits_disk(step) }
  claim if can_receive(local, merged) { lead_to(local, result, merged.files) }
  claim if merged.copies.is_empty() and merged.files == local { result.is_empty() }

  copies = merged.copies.map((from, to) => Rename { from, to, content: local[from] })
  prove if can_receive(local, merged) { can_copy(local, copies) }
  moved = after_copies(local, copies)
  changes = edits.between(moved, merged.files)
  half = steps.for_device(copies, changes)
  prove if can_receive(local, merged) { lead_to(local, half, merged.files) } by {
    take_all(local, half, copies, moved, changes, merged.files)
  }

  half
}

fn after_copies(local: Listing, copies: [Rename]) -> Listing {
  claim if can_copy(local, copies) { is_after_copies(result, local, copies) }
  claim if can_copy(local, copies) { edits.renames_fit([], copies, local, result) }
  claim if can_copy(local, copies) and can_exist(local) { can_exist(result) }
  claim if copies.is_empty() { result == local }

  var files = copy local
  for done, moved in copies {
    invariant if can_copy(local, copies) { is_after_copies(files, local, copies[..done]) }

    listings.set(edit files, moved.from, none)
    files[moved.to] = moved.content
  }

  files
}

fn ended_by(last: Step, take half: List<Step>) -> List<Step> {
  if half.is_empty() { half } else { half + [last] }
}
