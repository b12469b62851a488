// Works out a device's last agreed listing when its previous sync may have been cut off.
import ./listings { Change, Content, Listing }
import ./renames
import ./skips { Skip }

// Whether the plan found this version at the path, or was to leave it there.
pub spec fn is_in_plan(unfinished: [Change], path: Str, content: Content) -> Bool {
  any change in unfinished {
    change.path == path and (change.before == content or change.after == content)
  }
}

// Whether the plan was to put this path's content somewhere that the device still has no file.
pub spec fn is_yet_to_move(unfinished: [Change], local: Listing, path: Str) -> Bool {
  any leaving in unfinished {
    leaving.path == path and any arriving in unfinished {
      arriving.after == leaving.before and not local.has(arriving.path)
    }
  }
}

// `unfinished` is what the device was to receive after its last commit, if it didn't say that it
// had. Without this, a file that it did download would look like an edit of its own. `deferred` is
// the same for earlier plans, at paths that the device has skipped ever since.
pub fn catch_up(
  recorded: Listing,
  deferred: [Change],
  unfinished: [Change],
  local: Listing,
  stored: Listing,
  skip: Skip,
) -> Listing {
  // A merge may replace or delete any file that's agreed, so the first three limit what is.
  //
  // The device's edit is never taken for agreed, unless the server has or sent that very version.
  claim every path, content in local {
    if result.get(path) == content and recorded.get(path) != content {
      stored.get(path) == content or is_in_plan(deferred + unfinished, path, content)
    }
  }

  // Nor is another device's, unless this one has it.
  claim every path, content in result {
    recorded.get(path) == content or local.get(path) == content
  }

  // Where a step may have been taken, what's recorded may be out of date. So it stays agreed only
  // if the device still has it, or has yet to rename it.
  claim every change in deferred + unfinished {
    if result.get(change.path) is some(content)
        and local.get(change.path) != content
        and not skip.has(change.path) {
      not stored.has(change.path) and is_yet_to_move(unfinished, local, change.path)
    }
  }

  // A step that was taken isn't an edit.
  claim if listings.has_no_repeats(deferred + unfinished) {
    every change in deferred + unfinished {
      if local.get(change.path) == change.after and not skip.has(change.path) {
        result.get(change.path) == change.after
      }
    }
  }

  // A listing says nothing of the paths that it skips. Elsewhere, whatever is the same on both
  // sides is agreed, and otherwise only the plan's paths change.
  claim every path: Text {
    if skip.has(path) {
      result.get(path) == recorded.get(path)
    } else if local.get(path) == stored.get(path) {
      result.get(path) == local.get(path)
    } else {
      listings.touches(deferred + unfinished, path) or result.get(path) == recorded.get(path)
    }
  }

  // The deferred changes are only parts of plans, so they can't show that a rename is certain.
  unmoved = yet_to_move(unfinished, local, stored, skip)
  var agreed = after_steps(recorded, deferred + unfinished, local, unmoved)
  agree_where_same(edit agreed, local, stored)
  skip.undo(recorded, agreed)
}

// The files that the device was to rename, and hasn't. An edit to one still follows its rename.
fn yet_to_move(unfinished: [Change], local: Listing, stored: Listing, skip: Skip) -> Set<Text> {
  claim every path in result {
    not stored.has(path) and is_yet_to_move(unfinished, local, path)
  }

  var moves = renames.certain(unfinished)
  moves.retain(
    move => not local.has(move.to) and not skip.covers(move.to) and not stored.has(move.from)
  )
  Set.of(moves.map(move => move.from))
}

fn after_steps(
  recorded: Listing,
  unfinished: [Change],
  local: Listing,
  unmoved: Set<Text>,
) -> Listing {
  claim follows_steps(result, recorded, unfinished, local, unmoved)
  claim if listings.has_no_repeats(unfinished) {
    every change in unfinished {
      if local.get(change.path) == change.after { result.get(change.path) == change.after }
    }
  }

  var agreed = copy recorded
  for done, Change { path, before, after } in unfinished {
    invariant follows_steps(agreed, recorded, unfinished[..done], local, unmoved)
    invariant if listings.has_no_repeats(unfinished) {
      every change in unfinished[..done] {
        if local.get(change.path) == change.after { agreed.get(change.path) == change.after }
      }
    }

    found = local.get(path)
    if found == before or found == after {
      listings.set(edit agreed, path, found)
    } else if not unmoved.has(path) {
      // There's no telling which of the two versions was edited, and a file may be missing because
      // the device stopped between moving it and filling its place. With nothing agreed, neither
      // can cost us a stored file.
      listings.set(edit agreed, path, none)
    }
  }

  agreed
}

spec fn follows_steps(
  agreed: Listing,
  recorded: Listing,
  steps: [Change],
  local: Listing,
  unmoved: Set<Text>,
) -> Bool {
  (every path: Text {
    listings.touches(steps, path) or agreed.get(path) == recorded.get(path)
  })
    and every change in steps {
      if agreed.get(change.path) is some(content) {
        (local.get(change.path) == content and is_in_plan(steps, change.path, content))
          or (unmoved.has(change.path) and recorded.get(change.path) == content)
      }
    }
}

// Wherever the two sides are the same, they agree, however that came about.
fn agree_where_same(edit agreed: Listing, local: Listing, stored: Listing) {
  claim every path: Text {
    agreed.get(path)
      == if local.get(path) == stored.get(path) { local.get(path) } else { (old agreed).get(path) }
  }

  agreed.retain((path, _) => local.has(path) or stored.has(path))
  spec kept = agreed
  for path, content in local {
    invariant every other: Text {
      agreed.get(other)
        == if local.has(other) and not _rest.has(other) and local.get(other) == stored.get(other) {
          local.get(other)
        } else {
          kept.get(other)
        }
    }

    if stored.get(path) == content { agreed[path] = content }
  }
}
