// Recognizes renames. A listing doesn't record them, so a rename is content that has left one path
// and arrived at another.
import ./listings { Change, Content, Listing }
import ./paths

pub data Rename { from: Text, to: Text, content: Content }

pub spec fn have_own_sources(moves: [Rename]) -> Bool {
  every j in 0..moves.size {
    every i in 0..j { moves[i].from != moves[j].from }
  }
}

pub spec fn leaves(changes: [Change], path: Str, content: Content) -> Bool {
  any change in changes { change.path == path and change.before == content }
}

pub spec fn arrives(changes: [Change], path: Str, content: Content) -> Bool {
  any change in changes { change.path == path and change.after == content }
}

// Pairs up as many paths as possible, and prefers files that kept their name, as in a folder that
// was moved. A wrong guess between identical files still gives the right listing.
pub fn likely(changes: [Change]) -> List<Rename> {
  claim have_own_sources(result)
  claim every move in result {
    leaves(changes, move.from, move.content) and arrives(changes, move.to, move.content)
  }

  var leaving = Listing(), arriving = Listing()
  for change in changes {
    invariant every path, content in leaving { leaves(changes, path, content) }
    invariant every path, content in arriving { arrives(changes, path, content) }

    if change.after is some(content) { arriving[change.path] = content }

    // An empty file that gets its first bytes hasn't gone anywhere.
    if change.before is some(content) and (change.after is none or content.size > 0) {
      leaving[change.path] = content
    }
  }

  same_name = take_pairs(edit leaving, edit arriving, path => paths.split_name(path).1)
  same_name + take_pairs(edit leaving, edit arriving, _ => "")
}

// The paths that are waiting for a partner, by their content and group.
type Queues = Map<(Content, Text), Deque<Text>>

spec fn are_queued_once(queues: Queues) -> Bool {
  every group, queue in queues {
    every other_group, other_queue in queues {
      every i, path in queue.items() {
        every j, other in other_queue.items() {
          if path == other { group == other_group and i == j }
        }
      }
    }
  }
}

// Removes and returns pairs of files that have the same content and the same `group_of` their path.
fn take_pairs(
  edit leaving: Listing,
  edit arriving: Listing,
  group_of: fn(Str) -> Text,
) -> List<Rename> {
  claim have_own_sources(result)
  claim every pair in result {
    (old leaving).get(pair.from) == pair.content
      and (old arriving).get(pair.to) == pair.content
      and not leaving.has(pair.from)
  }

  claim every path, content in leaving { (old leaving).get(path) == content }
  claim every path, content in arriving { (old arriving).get(path) == content }

  var sources = Queues()
  for path, content in leaving {
    invariant are_queued_once(sources)
    invariant every group, queue in sources {
      every queued in queue { leaving.get(queued) == group.0 and not _rest.has(queued) }
    }

    sources.get_or_insert((content, group_of(path)), Deque()).push_back(path)
  }

  var pairs = List<Rename>()
  for to, content in arriving {
    invariant are_queued_once(sources) and have_own_sources(pairs)
    invariant every group, queue in sources {
      every queued in queue {
        leaving.get(queued) == group.0 and every pair in pairs { pair.from != queued }
      }
    }

    invariant every pair in pairs {
      leaving.get(pair.from) == pair.content and arriving.get(pair.to) == pair.content
    }

    edit candidates = sources.get((content, group_of(to))) else continue
    from = candidates.pop_front() else continue
    pairs.push(Rename { from, to, content })
  }

  for pair in pairs {
    _ = leaving.swap_remove(pair.from)
    _ = arriving.swap_remove(pair.to)
  }

  pairs
}

// Returns just the renames that leave no doubt: one file is gone, one is new, and no other path has
// lost or gained their content. Any two empty files look alike, so those never count.
pub fn certain(changes: [Change]) -> List<Rename> {
  claim every move in result {
    changes.has(Change { path: move.from, before: move.content, after: none })
      and changes.has(Change { path: move.to, before: none, after: move.content })
  }

  claim every move in result {
    move.content.size > 0 and every change in changes {
      (if change.before == move.content { change.path == move.from })
        and if change.after == move.content { change.path == move.to }
    }
  }

  lost = sole_positions(changes.map(change => change.before))
  gained = sole_positions(changes.map(change => change.after))
  var found = List<Rename>()
  for content, at in lost {
    (source, target) = (changes[at], changes[gained.get(content) else continue])
    if content.size > 0 and source.after is none and target.before is none {
      found.push(Rename { from: source.path, to: target.path, content })
    }
  }

  found
}

// The position of each content that's here just once.
fn sole_positions(contents: [Content?]) -> Map<Content, Int> {
  claim every content, at in result {
    contents.get(at) == some(some(content)) and every i, other in contents {
      if other == content { i == at }
    }
  }

  var positions = Map<Content, Int>(), repeated = Set<Content>()
  for done, found in contents {
    invariant every content, at in positions { contents.get(at) == some(some(content)) }
    invariant every i, other in contents[..done] {
      if other is some(content) { positions.get(content) == i or repeated.has(content) }
    }

    content = found else continue
    if positions.has(content) { _ = repeated.add(content) } else { positions[content] = done }
  }

  positions.retain((content, _) => not repeated.has(content))
  positions
}
