// Judges a device's plans by what really happened on it. The server has to infer which steps were
// taken, but a ledger is told. It goes by path, so an identical file can't stand in for a lost one.
import ./listings { Content, Listing }
import ./samples { is_skipped }
import ./steps { Step }

pub type Ledger {
  is_read_only: Bool,
  common: Listing = Map(),   // What the device has handed over or received.
  listed: Listing = Map(),   // Its latest listing,
  outcome: Listing = Map(),  // and what all of that plan's steps would make of it.
  edits_disk: Bool = false,
  skip: List<Text> = [],
  out_of_reach: List<Text> = [],  // The entries, and the device's files that they skip.

  // The two listings at either end of a plan that's committed but not finished.
  plan_ends: List<Listing> = [],
  was_cut_off: Bool = false,

  // The parts of such listings, and the paths of cut-off plans, that have been skipped ever since.
  deferred_ends: List<Listing> = [],
  deferred_paths: Set<Text> = Set(),
}

pub fn Ledger.new(is_read_only: Bool) -> Ledger { Ledger { is_read_only } }

// `disk` has all of the device's files, even those that it skipped and didn't list.
pub fn Ledger.judge_plan(edit self, disk: Listing, stored: Listing, skip: [Text], steps: [Step]) {
  @skip = skip
  @deferred_ends += @plan_ends

  // As NOTES.md says, a file that's just as a cut-off plan found it, or was to leave it, doesn't
  // count as an edit. That's all that the server is excused.
  for path, content in disk {
    if is_skipped(skip, path) { continue }
    if stored.get(path) == content or @deferred_ends.any(end => end.get(path) == content) {
      @common[path] = content
    }
  }

  @common.retain((path, _) => disk.has(path) or stored.has(path) or is_skipped(skip, path))
  if @was_cut_off {
    for end in @plan_ends { @deferred_paths.extend(end.keys()) }
  }

  @plan_ends.clear()
  for edit end in @deferred_ends { end.retain((path, _) => is_skipped(skip, path)) }
  (@listed, @outcome) = (disk, disk)
  for step in steps { samples.carry_out(edit @outcome, step) }
  var announced = copy stored
  for step in steps { samples.carry_out_stored(edit announced, step) }
  for change in listings.changes(disk, @outcome) + listings.changes(stored, announced) {
    expect not is_skipped(skip, change.path)
  }

  // From here on, the device is judged as if it had the stored files that it can't be given.
  @out_of_reach = skip + disk.keys().filter(path => is_skipped(skip, path))
  @listed.retain((path, _) => not is_skipped(skip, path))
  @outcome.retain((path, _) => not is_skipped(skip, path))
  @edits_disk = @listed != @outcome
  for path, content in announced {
    if is_skipped(@out_of_reach, path) and stored.get(path) == content { @outcome[path] = content }
  }

  // A device may show its user what the commit is going to do, so the steps have to say just that.
  expect announced == if @is_read_only { stored } else { @outcome }

  expect @lost(@listed, stored) == [] and @lost(stored, @listed) == []
  if not @was_cut_off { expect @revived(stored) == [] }
  if not steps.has(:commit) { @note_commit(stored) }
}

// The paths of one side's files that the outcome ought to have, and doesn't.
fn Ledger.lost(self, side: Listing, other: Listing) -> List<Text> {
  side.keys().filter(path => {
    content = side[path]
    is_given_up = @common.get(path) == content and other.get(path) != content
    not (@outcome.get(path) == content
      or is_given_up
      or (other.get(path) != content and @has_moved(side, other, content))
      or (not other.has(path) and @has_taken_an_edit(side, other, path)))
  })
}

// Whether the outcome has this content at a path where neither side had it.
fn Ledger.has_moved(self, side: Listing, other: Listing, content: Content) -> Bool {
  @outcome.any((to, found) => found == content and side.get(to) != found and other.get(to) != found)
}

// Whether this is a renamed file whose old version the other side no longer has.
fn Ledger.has_taken_an_edit(self, side: Listing, other: Listing, path: Str) -> Bool {
  @outcome.has(path) and @common.any((from, content) => {
    content == side[path] and not side.has(from) and other.get(from) != content
  })
}

// The paths of files that were deleted or replaced, and that the outcome has all the same.
fn Ledger.revived(self, stored: Listing) -> List<Text> {
  @common.keys().filter(path => {
    content = @common[path]
    is_wanted = stored.get(path) == content and (@is_read_only or @listed.get(path) == content)
    @outcome.get(path) == content
      and not is_wanted
      and not is_skipped(@skip, path)
      and not @deferred_paths.has(path)
  })
}

pub fn Ledger.note_commit(edit self, stored: Listing) {
  @was_cut_off = @edits_disk
  @deferred_paths.retain(path => is_skipped(@skip, path))
  @common.retain((path, content) => is_skipped(@skip, path) or @listed.get(path) == content)
  if not @is_read_only {
    expect stored == @outcome
    for path, content in @listed { @common[path] = content }
  }

  @plan_ends = [@common, stored]
  for edit end in @plan_ends { end.retain((path, _) => not is_skipped(@out_of_reach, path)) }
}

// For any step but the commit.
pub fn Ledger.note_step(edit self, step: Step) {
  match step {
    :finish => (@plan_ends, @was_cut_off) = ([], false)
    :conflict_copy(_) if @is_read_only => {}
    :upload(_) => {}
    else => {
      // A skipped file may be long gone from the disk, so it's in no step's way here.
      var skipped = copy @common
      skipped.retain((path, _) => is_skipped(@skip, path))
      @common.retain((path, _) => not skipped.has(path))
      samples.carry_out(edit @common, step)
      for path, content in skipped { @common[path] = content }
    }
  }
}
