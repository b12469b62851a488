// Works out a device's last agreed listing when its previous sync may have been cut off.
import ./listings { Change, Content, Listing }
import ./renames
import ./skips { Skip }

// A change is *deferred* if a plan was to make it on the device, and was cut off between its commit
// and its finish. The device may or may not have made it, and only a listing that doesn't skip its
// path can show which.
//
// `all` has those of earlier plans, whose paths have been skipped ever since, and then from
// `latest_at` on, those of the latest plan.
pub data DeferredChanges { all: List<Change>, latest_at: Size } where latest_at <= all.size

pub fn DeferredChanges.new(take earlier: List<Change>, latest: [Change]) -> DeferredChanges {
  claim result.all == old earlier + latest and result.of_latest_plan() == latest

  latest_at = earlier.size
  DeferredChanges { all: earlier + latest, latest_at }
}

pub fn DeferredChanges.of_latest_plan(self) -> [Change] { @all[@latest_at..] }

// Whether a change found this version at the path, or was to leave it there.
pub spec fn has_version(changes: [Change], path: Str, content: Content) -> Bool {
  any change in changes {
    change.path == path and (change.before == content or change.after == content)
  }
}

// Whether a change was to put this path's content somewhere that the device still has no file.
pub spec fn is_yet_to_move(changes: [Change], local: Listing, path: Str) -> Bool {
  any leaving in changes {
    leaving.path == path and any arriving in changes {
      arriving.after == leaving.before and not local.has(arriving.path)
    }
  }
}

// Brings the recorded listing up to date with the deferred changes that the device did make.
// Without this, a file that it downloaded would look like an edit of its own.
pub fn catch_up(
  recorded: Listing,
  deferred: DeferredChanges,
  local: Listing,
  stored: Listing,
  skip: Skip,
) -> Listing {
  // A merge may replace or delete any file that's agreed, so the first three limit what is.
  //
  // The device's edit is never taken for agreed, unless the server has or sent that very version.
  claim every path, content in local {
    if result.get(path) == content and recorded.get(path) != content {
      stored.get(path) == content or has_version(deferred.all, path, content)
    }
  }

  // Nor is another device's, unless this one has it.
  claim every path, content in result {
    recorded.get(path) == content or local.get(path) == content
  }

  // Where a step may have been taken, what's recorded may be out of date. So it stays agreed only
  // if the device still has it, or has yet to rename it.
  claim every change in deferred.all {
    if result.get(change.path) is some(content)
        and local.get(change.path) != content
        and not skip.has(change.path) {
      not stored.has(change.path) and is_yet_to_move(deferred.of_latest_plan(), local, change.path)
    }
  }

  // A step that was taken isn't an edit.
  claim if listings.has_no_repeats(deferred.all) {
    every change in deferred.all {
      if local.get(change.path) == change.after and not skip.has(change.path) {
        result.get(change.path) == change.after
      }
    }
  }

  // A listing says nothing of the paths that it skips. Elsewhere, whatever is the same on both
  // sides is agreed, and otherwise only the paths of deferred changes are affected.
  claim every path: Text {
    if skip.has(path) {
      result.get(path) == recorded.get(path)
    } else if local.get(path) == stored.get(path) {
      result.get(path) == local.get(path)
    } else {
      listings.touches(deferred.all, path) or result.get(path) == recorded.get(path)
    }
  }

  // Only parts of the earlier plans are left, so those can't show that a rename is certain.
  unmoved = yet_to_move(deferred.of_latest_plan(), local, stored, skip)
  var agreed = after_steps(recorded, deferred.all, local, unmoved)
  agree_where_same(edit agreed, local, stored)
  skip.undo(recorded, agreed)
}

// The files that the device was to rename, and hasn't. An edit to one still follows its rename.
fn yet_to_move(whole_plan: [Change], local: Listing, stored: Listing, skip: Skip) -> Set<Text> {
  claim every path in result {
    not stored.has(path) and is_yet_to_move(whole_plan, local, path)
  }

  var moves = renames.certain(whole_plan)
  moves.retain(
    move => not local.has(move.to) and not skip.covers(move.to) and not stored.has(move.from)
  )
  Set.of(moves.map(move => move.from))
}

fn after_steps(
  recorded: Listing,
  deferred: [Change],
  local: Listing,
  unmoved: Set<Text>,
) -> Listing {
  claim follows_steps(result, recorded, deferred, local, unmoved)
  claim if listings.has_no_repeats(deferred) {
    every change in deferred {
      if local.get(change.path) == change.after { result.get(change.path) == change.after }
    }
  }

  var agreed = copy recorded
  for done, Change { path, before, after } in deferred {
    invariant follows_steps(agreed, recorded, deferred[..done], local, unmoved)
    invariant if listings.has_no_repeats(deferred) {
      every change in deferred[..done] {
        if local.get(change.path) == change.after { agreed.get(change.path) == change.after }
      }
    }

    found = local.get(path)
    if found == before or found == after {
      listings.set(edit agreed, path, found)
    } else if not unmoved.has(path) {
      // There's no telling which of the two versions was edited, and a file may be missing because
      // the device stopped between moving it and filling its place. With nothing agreed, neither
      // can cost us a stored file.
      listings.set(edit agreed, path, none)
    }
  }

  agreed
}

spec fn follows_steps(
  agreed: Listing,
  recorded: Listing,
  deferred: [Change],
  local: Listing,
  unmoved: Set<Text>,
) -> Bool {
  (every path: Text {
    listings.touches(deferred, path) or agreed.get(path) == recorded.get(path)
  })
    and every change in deferred {
      if agreed.get(change.path) is some(content) {
        (local.get(change.path) == content and has_version(deferred, change.path, content))
          or (unmoved.has(change.path) and recorded.get(change.path) == content)
      }
    }
}

// Wherever the two sides are the same, they agree, however that came about.
fn agree_where_same(edit agreed: Listing, local: Listing, stored: Listing) {
  claim every path: Text {
    agreed.get(path)
      == if local.get(path) == stored.get(path) { local.get(path) } else { (old agreed).get(path) }
  }

  agreed.retain((path, _) => local.has(path) or stored.has(path))
  spec kept = agreed
  for path, content in local {
    invariant every other: Text {
      agreed.get(other)
        == if local.has(other) and not _rest.has(other) and local.get(other) == stored.get(other) {
          local.get(other)
        } else {
          kept.get(other)
        }
    }

    if stored.get(path) == content { agreed[path] = content }
  }
}
