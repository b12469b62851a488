// Why each rename finds its new path free.
part of edits

spec fn are_some_of(moves: [Rename], wanted: [Rename]) -> Bool {
  every at, move in moves {
    wanted.has(move) and not fills(moves[..at], move.to) and not vacates(moves[..at], move.from)
  }
}

// Whether a file is deleted before the renames, supposing that all of them are made.
spec fn is_cleared(changes: [Change], wanted: [Rename], path: Str) -> Bool {
  not vacates(wanted, path) and any change in changes {
    change.path == path and (change.after is none or fills(wanted, path))
  }
}

spec fn find_their_way_clear(
  moves: [Rename],
  from: Listing,
  changes: [Change],
  wanted: [Rename],
) -> Bool {
  every at, move in moves {
    every other: Text {
      if from.has(other) and clash(move.to, other) {
        vacates(moves[..at], other) or is_cleared(changes, wanted, other)
      }
    }
  }
}

proof fn ordered_renames_fit(
  from: Listing,
  to: Listing,
  changes: [Change],
  wanted: [Rename],
  deletions: [Deletion],
  moves: [Rename],
) {
  require can_exist(to), every change in changes { listings.is_change(change, from, to) }
  require every move in wanted {
    from.get(move.from) == move.content and to.get(move.to) == move.content
  }

  require are_some_of(moves, wanted), find_their_way_clear(moves, from, changes, wanted)
  require every path: Text {
    deletes(deletions, path)
      == (listings.touches(changes, path)
        and from.has(path)
        and not vacates(moves, path)
        and (fills(moves, path) or not to.has(path)))
  }

  claim renames_fit(deletions, moves, from, to)

  // A file stays if the rename onto it was left out. But its path is in `to`, so it's in no other's
  // way.
  prove every move in moves {
    every other: Text {
      if from.has(other) and clash(move.to, other) and is_cleared(changes, wanted, other) {
        deletes(deletions, other)
      }
    }
  }
}
