// Follows a device's disk through a plan, one kind of step at a time.
part of planner

// Whether the first `count` steps fit, and have made just these of the edits between two listings.
spec fn is_partway(
  disk: Listing,
  all: [Step],
  count: Int,
  from: Listing,
  to: Listing,
  deletions: [Deletion],
  moves: [Rename],
  writes: [Write],
) -> Bool {
  0 <= count <= all.size and (every at in 0..count { fits(disk, all, at) }) and every path: Text {
    file_after(disk, all, count, path)
      == if edits.fills(moves, path) or edits.writes_to(writes, path) {
        to.get(path)
      } else {
        edits.left_at(from, deletions, moves, path)
      }
  }
}

proof fn take_deletions(
  disk: Listing,
  all: [Step],
  at: Int,
  from: Listing,
  to: Listing,
  deletions: [Deletion],
  count: Int,
) {
  require 0 <= count <= deletions.size, steps.has_deletions(all, at, deletions)
  require edits.deletions_fit(deletions, from)
  require is_partway(disk, all, at, from, to, [], [], [])
  claim is_partway(disk, all, at + count, from, to, deletions[..count], [], [])

  if count > 0 {
    take_deletions(disk, all, at, from, to, deletions, count - 1)
  }
}

proof fn take_moves(
  disk: Listing,
  all: [Step],
  at: Int,
  from: Listing,
  to: Listing,
  deletions: [Deletion],
  moves: [Rename],
  count: Int,
) {
  require 0 <= count <= moves.size, steps.has_moves(all, at, moves)
  require can_exist(to), edits.renames_fit(deletions, moves, from, to)
  require is_partway(disk, all, at, from, to, deletions, [], [])
  claim is_partway(disk, all, at + count, from, to, deletions, moves[..count], [])

  if count > 0 {
    take_moves(disk, all, at, from, to, deletions, moves, count - 1)
  }
}

proof fn take_writes(
  disk: Listing,
  all: [Step],
  at: Int,
  from: Listing,
  to: Listing,
  changes: Edits,
  count: Int,
) {
  require 0 <= count <= changes.writes.size, steps.has_downloads(all, at, changes.writes)
  require can_exist(to),
    edits.writes_fit(changes, from, to),
    edits.leave_nothing_out(changes, from, to)
  require is_partway(disk, all, at, from, to, changes.deletions, changes.renames, [])
  claim is_partway(
    disk,
    all,
    at + count,
    from,
    to,
    changes.deletions,
    changes.renames,
    changes.writes[..count],
  )

  if count > 0 { take_writes(disk, all, at, from, to, changes, count - 1) }
}

proof fn take_all(
  disk: Listing,
  all: [Step],
  copies: [Rename],
  from: Listing,
  changes: Edits,
  to: Listing,
) {
  require steps.are_for_device(all, copies, changes), can_exist(from), can_exist(to)
  require edits.renames_fit([], copies, disk, from), is_after_copies(from, disk, copies)
  require edits.deletions_fit(changes.deletions, from),
    edits.renames_fit(changes.deletions, changes.renames, from, to)
  require edits.writes_fit(changes, from, to), edits.leave_nothing_out(changes, from, to)
  claim lead_to(disk, all, to)

  Edits { deletions, renames, writes } = changes
  take_moves(disk, all, 0, disk, from, [], copies, copies.size)
  take_deletions(disk, all, copies.size, from, to, deletions, deletions.size)
  take_moves(disk, all, copies.size + deletions.size, from, to, deletions, renames, renames.size)
  take_writes(disk, all, all.size - writes.size, from, to, changes, writes.size)
}

spec fn is_after_copies(files: Listing, disk: Listing, copies: [Rename]) -> Bool {
  (every move in copies { files.get(move.to) == move.content }) and every path: Text {
    edits.fills(copies, path) or files.get(path) == edits.left_at(disk, [], copies, path)
  }
}

spec fn can_copy(disk: Listing, copies: [Rename]) -> Bool {
  every j, move in copies {
    disk.get(move.from) == move.content
      and (every other: Text { not (disk.has(other) and clash(move.to, other)) })
      and every i in 0..j {
        copies[i].from != move.from and not clash(copies[i].to, move.to)
      }
  }
}

// Steps that leave the disk alone can go before and after those that edit it.
proof fn pad(disk: Listing, all: [Step], at: Int, half: [Step], count: Int) {
  require is_padded(all, at, half), 0 <= count <= all.size
  claim every path: Text {
    file_after(disk, all, count, path)
      == file_after(disk, half, min(max(count - at, 0), half.size), path)
  }

  if count > 0 { pad(disk, all, at, half, count - 1) }
}

spec fn is_padded(all: [Step], at: Int, half: [Step]) -> Bool {
  0 <= at <= all.size - half.size and every i, step in all {
    if at <= i < at + half.size { step == half[i - at] } else { not edits_disk(step) }
  }
}

proof fn padded_leads(disk: Listing, all: [Step], at: Int, half: [Step], files: Listing) {
  require is_padded(all, at, half)
  claim if lead_to(disk, half, files) { lead_to(disk, all, files) }

  if lead_to(disk, half, files) {
    pad(disk, all, at, half, all.size)
    prove every i in 0..all.size { fits(disk, all, i) } by { pad(disk, all, at, half, i) }
  }
}

pub proof fn idle_steps_change_nothing(disk: Listing, all: [Step], files: Listing) {
  require lead_to(disk, all, files), every step in all { not edits_disk(step) }
  claim files == disk

  pad(disk, all, 0, [], all.size)
}

proof fn device_steps_avoid(all: [Step], copies: [Rename], changes: Edits, skip: Skip) {
  require steps.are_for_device(all, copies, changes)
  require every move in copies { not skip.has(move.from) and not skip.has(move.to) }
  require every path: Text { not (skip.has(path) and changes.touches(path)) }
  claim every step in all { avoids(step, skip) }
}

proof fn nothing_to_receive(situation: Situation, merged: Listing, disk: Listing) {
  require if situation.is_up_to_date() {
    merge.is_unchanged(merged, situation.local, situation.stored, situation.skip)
      and is_received(disk, merged, situation.local, situation.skip)
  }

  claim if situation.is_up_to_date() {
    disk == situation.local and listings.fits_limits(merged) and listings.fits_limits(disk)
  }

  if situation.is_up_to_date() {
    prove every path: Text { disk.get(path) == situation.local.get(path) }
    prove every other: Listing {
      if merge.is_unchanged(other, situation.local, situation.stored, situation.skip) {
        listings.fits_limits(other) == listings.fits_limits(merged)
      }
    } by {
      prove other == merged
    }
  }
}
