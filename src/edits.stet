// Orders the edits that turn one listing into another, so that a file system can make each in turn.
part proofs/edits

import ./listings { Change, Content, Listing, can_exist }
import ./paths { Layout, clash }
import ./renames { Rename }

pub data Deletion { path: Text, content: Content }
pub data Write { path: Text, content: Content, replaces: Content? }

// These are made in the order of the fields, and each list in its own order. A rename's new path is
// free by then, and so is a write's unless it replaces a file.
pub data Edits { deletions: List<Deletion>, renames: List<Rename>, writes: List<Write> }

pub spec fn Edits.count(self) -> Int { @deletions.size + @renames.size + @writes.size }

pub spec fn deletes(deletions: [Deletion], path: Str) -> Bool {
  any deletion in deletions { deletion.path == path }
}

pub spec fn vacates(moves: [Rename], path: Str) -> Bool {
  any move in moves { move.from == path }
}

pub spec fn fills(moves: [Rename], path: Str) -> Bool {
  any move in moves { move.to == path }
}

pub spec fn writes_to(writes: [Write], path: Str) -> Bool {
  any write in writes { write.path == path }
}

// What's left of `from` at this path, once these files have been deleted or renamed away.
pub spec fn left_at(from: Listing, deletions: [Deletion], moves: [Rename], path: Str) -> Content? {
  if deletes(deletions, path) or vacates(moves, path) { none } else { from.get(path) }
}

pub spec fn Edits.touches(self, path: Str) -> Bool {
  deletes(@deletions, path)
    or vacates(@renames, path)
    or fills(@renames, path)
    or writes_to(@writes, path)
}

pub spec fn deletions_fit(deletions: [Deletion], from: Listing) -> Bool {
  every at, deletion in deletions {
    from.get(deletion.path) == deletion.content and not deletes(deletions[..at], deletion.path)
  }
}

pub spec fn renames_fit(
  deletions: [Deletion],
  moves: [Rename],
  from: Listing,
  to: Listing,
) -> Bool {
  every at, move in moves {
    left_at(from, deletions, moves[..at], move.from) == move.content
      and to.get(move.to) == move.content
      and not fills(moves[..at], move.to)
      and every other: Text {
        if clash(move.to, other) { left_at(from, deletions, moves[..at], other) is none }
      }
  }
}

pub spec fn writes_fit(edits: Edits, from: Listing, to: Listing) -> Bool {
  every at, write in edits.writes {
    to.get(write.path) == write.content
      and write.replaces == left_at(from, edits.deletions, edits.renames, write.path)
      and not fills(edits.renames, write.path)
      and not writes_to(edits.writes[..at], write.path)
  }
}

pub spec fn leave_nothing_out(edits: Edits, from: Listing, to: Listing) -> Bool {
  every path: Text {
    writes_to(edits.writes, path)
      or fills(edits.renames, path)
      or to.get(path) == left_at(from, edits.deletions, edits.renames, path)
  }
}

pub fn between(from: Listing, to: Listing) -> Edits {
  claim deletions_fit(result.deletions, from)
  claim if can_exist(from) and can_exist(to) {
    renames_fit(result.deletions, result.renames, from, to)
  }

  claim writes_fit(result, from, to)
  claim leave_nothing_out(result, from, to)
  claim every path: Text {
    if result.touches(path) { from.get(path) != to.get(path) }
  }

  claim (result.count() == 0) == (from == to)

  changes = listings.changes(from, to)
  wanted = renames.likely(changes)
  moves = in_order(from, changes, wanted)
  sources = Set.of(moves.map(move => move.from))
  targets = Set.of(moves.map(move => move.to))

  prove every path: Text {
    sources.has(path) == vacates(moves, path) and targets.has(path) == fills(moves, path)
  }

  prove every move in wanted {
    from.get(move.from) == move.content
      and to.get(move.to) == move.content
      and listings.touches(changes, move.from)
      and listings.touches(changes, move.to)
  }

  var deletions = List<Deletion>(), writes = List<Write>()
  for done, Change { path, before, after } in changes {
    invariant deletions_fit(deletions, from)
    invariant every other: Text {
      deletes(deletions, other)
        == (listings.touches(changes[..done], other)
          and from.has(other)
          and not sources.has(other)
          and (targets.has(other) or not to.has(other)))
    }

    invariant every other: Text {
      writes_to(writes, other)
        == (listings.touches(changes[..done], other) and to.has(other) and not targets.has(other))
    }

    invariant every at, write in writes {
      to.get(write.path) == write.content
        and write.replaces == left_at(from, [], moves, write.path)
        and not writes_to(writes[..at], write.path)
    }

    remaining = if sources.has(path) { none } else { before }
    if after is some(content) and not targets.has(path) {
      writes.push(Write { path, content, replaces: remaining })
    } else if remaining is some(content) {
      deletions.push(Deletion { path, content })
    }
  }

  prove if can_exist(from) and can_exist(to) { renames_fit(deletions, moves, from, to) } by {
    ordered_renames_fit(from, to, changes, wanted, deletions, moves)
  }

  Edits { deletions, renames: moves, writes }
}

// Returns the renames in an order in which each finds its new path free. Those that can't, as when
// two files swap names, are left out. A temporary name would be synced if the device stopped there.
fn in_order(from: Listing, changes: [Change], wanted: [Rename]) -> List<Rename> {
  proved require renames.have_own_sources(wanted)
  claim are_some_of(result, wanted)
  claim if can_exist(from) { find_their_way_clear(result, from, changes, wanted) }

  sources = Set.of(wanted.map(move => move.from))
  var waiting = Map.of(wanted, move => (copy move.to, copy move))

  // Begin with what's left after the deletions.
  var layout = Layout(from.keys())
  prove every path: Text {
    sources.has(path) == vacates(wanted, path) and waiting.has(path) == fills(wanted, path)
  }

  for done, change in changes {
    invariant every path: Text {
      layout.paths.has(path) == (from.has(path) and not is_cleared(changes[..done], wanted, path))
    }

    is_deleted = change.after is none or waiting.has(change.path)
    if is_deleted and not sources.has(change.path) { layout.remove(change.path) }
  }

  var ordered = List<Rename>()
  for first in wanted {
    invariant are_some_of(ordered, wanted)
    invariant every path, move in waiting {
      move.to == path and wanted.has(move) and not fills(ordered, path)
    }

    invariant if can_exist(from) { layout.can_exist() }
    invariant if can_exist(from) { find_their_way_clear(ordered, from, changes, wanted) }
    invariant every path: Text {
      if from.has(path) {
        layout.paths.has(path) or vacates(ordered, path) or is_cleared(changes, wanted, path)
      }
    }

    // Each rename frees a path, which another may be waiting for.
    var target = copy first.to
    while layout.is_free(target) {
      invariant are_some_of(ordered, wanted)
      invariant every path, move in waiting {
        move.to == path and wanted.has(move) and not fills(ordered, path)
      }

      invariant if can_exist(from) { layout.can_exist() }
      invariant if can_exist(from) { find_their_way_clear(ordered, from, changes, wanted) }
      invariant every path: Text {
        if from.has(path) {
          layout.paths.has(path) or vacates(ordered, path) or is_cleared(changes, wanted, path)
        }
      }

      move = waiting.swap_remove(target) else break
      layout.remove(move.from)
      layout.add(move.to)
      target = move.from
      ordered.push(move)
    }
  }

  ordered
}
