// Plans one sync of one device.
//
// A plan has two halves. First the server takes the device's changes, all at once, at the commit.
// Then the device takes the server's, a step at a time, and says when it has finished.
import ./conflict_names { DeviceName }
import ./edits
import ./listings { Change, Content, Listing }
import ./merge { Merged }
import ./renames { Rename }
import ./steps { Step }

pub data Situation {
  device: DeviceName,
  agreed: Listing,
  local: Listing,
  stored: Listing,
  uploaded: Set<Content> = Set(),  // What the device sent for a plan that it didn't commit.
}

pub data Plan {
  steps: List<Step>,
  stored_changes: List<Change>,  // What the commit does. If it's empty, there's no commit step.

  // After the commit, the stored files include all that the device listed. So that listing is what
  // both sides have in common, however far the device gets with the other steps.
  agreed_at_commit: Listing,
  agreed_at_finish: Listing,
}

// The device would end up with more files than it can list.
pub data TooManyFiles {}

pub fn plan(situation: Situation) -> Plan {
  Situation { device, agreed, local, stored, uploaded } = situation
  merged = merge.both_ways(agreed, local, stored, device)
  if not listings.is_within_limits(merged.files) { fail TooManyFiles {} }

  on_server = uploaded.union(Set.of(stored.values()))
  sending = steps.for_server(edits.between(stored, merged.files), local, on_server)
  Plan {
    steps: ended_by(:commit, sending) + ended_by(:finish, receiving(local, merged)),
    stored_changes: listings.changes(stored, merged.files),
    agreed_at_commit: local,
    agreed_at_finish: merged.files,
  }
}

// Conflict copies come first, so that the device's own work is safe before anything is replaced.
fn receiving(local: Listing, merged: Merged) -> List<Step> {
  copies = merged.copies.map((from, to) => Rename { from, to, content: local[from] })
  var after_copies = copy local
  for moved in copies {
    listings.set(edit after_copies, moved.from, none)
    after_copies[moved.to] = moved.content
  }

  steps.for_device(copies, edits.between(after_copies, merged.files))
}

fn ended_by(last: Step, take half: List<Step>) -> List<Step> {
  if half.is_empty() { half } else { half + [last] }
}
