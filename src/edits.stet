// Orders the edits that turn one listing into another, so that a file system can make each in turn.
import ./listings { Change, Content, Listing }
import ./paths { Layout }
import ./renames { Rename }

pub data Deletion { path: Text, content: Content }
pub data Write { path: Text, content: Content, replaces: Content? }

// These are made in the order of the fields, and each list in its own order. A rename's new path is
// free by then, and so is a write's unless it replaces a file.
pub data Edits { deletions: List<Deletion>, renames: List<Rename>, writes: List<Write> }

pub fn between(from: Listing, to: Listing) -> Edits {
  changes = listings.changes(from, to)
  moves = in_order(from, changes, renames.likely(changes))
  sources = Set.of(moves.map(move => move.from))
  targets = Set.of(moves.map(move => move.to))

  var deletions = List<Deletion>(), writes = List<Write>()
  for Change { path, before, after } in changes {
    remaining = if sources.has(path) { none } else { before }
    if after is some(content) and not targets.has(path) {
      writes.push(Write { path, content, replaces: remaining })
    } else if remaining is some(content) {
      deletions.push(Deletion { path, content })
    }
  }

  Edits { deletions, renames: moves, writes }
}

// Returns the renames in an order in which each finds its new path free. Those that can't, as when
// two files swap names, are left out. A temporary name would be synced if the device stopped there.
fn in_order(from: Listing, changes: [Change], wanted: [Rename]) -> List<Rename> {
  sources = Set.of(wanted.map(move => move.from))
  var waiting = Map.of(wanted, move => (copy move.to, copy move))

  // Begin with what's left after the deletions.
  var layout = Layout(from.keys())
  for change in changes {
    is_deleted = change.after is none or waiting.has(change.path)
    if is_deleted and not sources.has(change.path) { layout.remove(change.path) }
  }

  var ordered = List<Rename>()
  for first in wanted {
    // Each rename frees a path, which another may be waiting for.
    var target = copy first.to
    while layout.is_free(target) {
      move = waiting.swap_remove(target) else break
      layout.remove(move.from)
      layout.add(move.to)
      target = move.from
      ordered.push(move)
    }
  }

  ordered
}
