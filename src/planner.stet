// Plans one sync of one device.
//
// A plan has two halves. First the server takes the device's changes, all at once, at the commit.
// Then the device takes the server's, a step at a time, and says when it has finished.
import ./conflict_names { DeviceName }
import ./edits
import ./listings { Change, Content, Listing }
import ./merge { Merged }
import ./renames { Rename }
import ./steps { Step }

pub type Access = read_write | read_only

pub data Situation {
  device: DeviceName,
  access: Access,
  agreed: Listing,
  local: Listing,
  stored: Listing,
  uploaded: Set<Content> = Set(),  // What the device sent for a plan that it didn't commit.
}

pub data Plan {
  steps: List<Step>,
  stored_changes: List<Change>,  // What the commit does. If it's empty, there's no commit step.

  // After the commit, the stored files include all that the device listed. So that listing is what
  // both sides have in common, however far the device gets with the other steps.
  agreed_at_commit: Listing,
  agreed_at_finish: Listing,
}

// The device would end up with more files than it can list.
pub data TooManyFiles {}

pub fn plan(situation: Situation) -> Plan {
  claim if succeeds and situation.access is :read_only { result.stored_changes.is_empty() }

  match situation.access {
    :read_write => plan_both_ways(situation)
    :read_only => plan_one_way(situation)
  }
}

fn plan_both_ways(situation: Situation) -> Plan {
  Situation { device, agreed, local, stored, uploaded, .. } = situation
  merged = merge.both_ways(agreed, local, stored, device)
  if not listings.is_within_limits(merged.files) { fail TooManyFiles {} }

  on_server = uploaded.union(Set.of(stored.values()))
  sending = steps.for_server(edits.between(stored, merged.files), local, on_server)
  Plan {
    steps: ended_by(:commit, sending) + ended_by(:finish, receiving(local, merged)),
    stored_changes: listings.changes(stored, merged.files),
    agreed_at_commit: local,
    agreed_at_finish: merged.files,
  }
}

// The device's own work is never agreed, or the next plan would take the server to have deleted it.
fn plan_one_way(situation: Situation) -> Plan {
  Situation { device, agreed, local, stored, .. } = situation
  merged = merge.one_way(agreed, local, stored, device)
  if not listings.is_within_limits(merged.files) { fail TooManyFiles {} }

  work = merge.own_work(agreed, local, stored)
  var received = copy local
  received.retain((path, _) => not work.has(path))
  Plan {
    steps: ended_by(:finish, receiving(local, merged)),
    stored_changes: [],
    agreed_at_commit: received,
    agreed_at_finish: stored,
  }
}

// Conflict copies come first, so that the device's own work is safe before anything is replaced.
fn receiving(local: Listing, merged: Merged) -> List<Step> {
  copies = merged.copies.map((from, to) => Rename { from, to, content: local[from] })
  var after_copies = copy local
  for moved in copies {
    listings.set(edit after_copies, moved.from, none)
    after_copies[moved.to] = moved.content
  }

  steps.for_device(copies, edits.between(after_copies, merged.files))
}

fn ended_by(last: Step, take half: List<Step>) -> List<Step> {
  if half.is_empty() { half } else { half + [last] }
}
