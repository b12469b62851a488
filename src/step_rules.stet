// What a device does with a plan's steps, as README.md describes it. Only claims use these.
import ./listings { Content, Listing }
import ./paths { clash }
import ./skips { Skip }
import ./steps { Step }

// Whether a device that has `disk` can take every step in order, and then has just `files`.
pub spec fn lead_to(disk: Listing, steps: [Step], files: Listing) -> Bool {
  opaque
  (every at in 0..steps.size { fits(disk, steps, at) })
    and every path: Text { file_after(disk, steps, steps.size, path) == files.get(path) }
}

// What the device has at this path once it has taken the first `count` steps.
pub spec fn file_after(disk: Listing, steps: [Step], count: Int, path: Str) -> Content? {
  decreases count

  if not (1 <= count <= steps.size) { return disk.get(path) }
  match steps[count - 1] {
    :conflict_copy(move) | :rename(move) if path == move.to =>
      file_after(disk, steps, count - 1, move.from)
    :conflict_copy(move) | :rename(move) if path == move.from => none
    :delete(deletion) if path == deletion.path => none
    :download(download) if path == download.path => Content {
      size: download.size,
      sha256: download.sha256,
    }
    else => file_after(disk, steps, count - 1, path)
  }
}

// The check that a device makes before a step.
pub spec fn fits(disk: Listing, steps: [Step], at: Int) -> Bool {
  step = steps.get(at) else return false
  match step {
    :conflict_copy(move) | :rename(move) => file_after(disk, steps, at, move.from)?.sha256
        == move.sha256
      and is_free(disk, steps, at, move.to)
    :delete(deletion) => file_after(disk, steps, at, deletion.path)?.sha256 == deletion.sha256
    :download(download) => match download.replaces {
      some(sha256) => file_after(disk, steps, at, download.path)?.sha256 == sha256
      none => is_free(disk, steps, at, download.path)
    }
    :delete_stored(_) | :rename_stored(_) | :upload(_) | :commit | :finish => true
  }
}

pub spec fn is_free(disk: Listing, steps: [Step], count: Int, path: Str) -> Bool {
  every other: Text {
    if clash(path, other) { file_after(disk, steps, count, other) is none }
  }
}

pub spec fn edits_disk(step: Step) -> Bool {
  step is :conflict_copy(_) | :delete(_) | :rename(_) | :download(_)
}

pub spec fn edits_server(step: Step) -> Bool {
  step is :delete_stored(_) | :rename_stored(_) | :upload(_)
}

// Whether the step names no skipped path, even as a file to read.
pub spec fn avoids(step: Step, skip: Skip) -> Bool {
  match step {
    :delete_stored(deletion) | :delete(deletion) => not skip.has(deletion.path)
    :rename_stored(move) | :conflict_copy(move) | :rename(move) =>
      not skip.has(move.from) and not skip.has(move.to)
    :upload(upload) =>
      not skip.has(upload.to) and not (upload.from is some(from) and skip.has(from))
    :download(download) => not skip.has(download.path)
    :commit | :finish => true
  }
}

// Whether the device's files are only touched after the commit, which follows all that it stores,
// and `finish` follows every one of those edits.
pub spec fn are_in_order(steps: [Step]) -> Bool {
  (every j, step in steps {
    every earlier in steps[..j] { phase(earlier) <= phase(step) }
  })
    and steps.has(:commit) == (any step in steps { edits_server(step) })
    and steps.has(:finish) == any step in steps { edits_disk(step) }
}

pub spec fn phase(step: Step) -> Int {
  match step {
    :delete_stored(_) | :rename_stored(_) | :upload(_) => 1
    :commit => 2
    :conflict_copy(_) | :delete(_) | :rename(_) | :download(_) => 3
    :finish => 4
  }
}
