// The paths that one sync leaves alone.
import ./listings { Listing }
import ./paths { Layout, clash }

// An entry skips its own path, all that's under it, and a file that has the name of one of its
// folders. Those are just the paths that clash with it.
pub type Skip { pub readonly entries: Layout }
  claim @entries.can_exist()

pub spec fn Skip.has(self, path: Str) -> Bool {
  opaque
  any entry: Text { @entries.paths.has(entry) and clash(path, entry) }
}

pub fn Skip.new(entries: [Text]) -> Skip {
  claim every path: Text {
    result.has(path) == any entry in entries { clash(path, entry) }
  }

  // A layout can't hold an entry that's under another, and that one skips nothing more.
  var outermost = Layout([])
  shortest_first = entries.sorted_by(entry => entry.size)
  for done, entry in shortest_first {
    invariant every kept: Text {
      if outermost.paths.has(kept) { shortest_first[..done].has(kept) }
    }

    invariant every earlier in shortest_first[..done] {
      any kept: Text {
        outermost.paths.has(kept) and kept.size <= earlier.size and clash(earlier, kept)
      }
    }

    if outermost.is_free(entry) { outermost.add(entry) }
  }

  Skip { entries: outermost }
}

pub fn Skip.covers(self, path: Str) -> Bool {
  claim result == @has(path)

  not @entries.is_free(path)
}

// The files of a listing that are skipped.
pub fn Skip.within(self, listing: Listing) -> Listing {
  claim every path: Text {
    result.get(path) == if @has(path) { listing.get(path) } else { none }
  }

  var found = Listing()
  for path, content in listing {
    if @covers(path) { found[path] = content }
  }

  found
}

// Returns `after`, with each skipped path put back as it was in `before`.
pub fn Skip.undo(self, before: Listing, take after: Listing) -> Listing {
  claim every path: Text {
    result.get(path) == if @has(path) { before.get(path) } else { (old after).get(path) }
  }

  after.retain((path, _) => not @covers(path))
  for path, content in @within(before) { after[path] = content }
  after
}
