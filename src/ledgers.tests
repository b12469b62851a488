// Judges a device's plans by what really happened on it. The server has to infer which steps were
// taken, but a ledger is told. It goes by path, so an identical file can't stand in for a lost one.
import ./listings { Content, Listing }
import ./samples
import ./steps { Step }

pub type Ledger {
  is_read_only: Bool,
  common: Listing = Map(),   // What the device has handed over or received.
  listed: Listing = Map(),   // Its latest listing,
  outcome: Listing = Map(),  // and what all of that plan's steps would make of it.

  // The two listings at either end of a plan that's committed but not finished.
  unfinished: List<Listing> = [],
  was_cut_off: Bool = false,
}

pub fn Ledger.new(is_read_only: Bool) -> Ledger { Ledger { is_read_only } }

pub fn Ledger.judge_plan(edit self, disk: Listing, stored: Listing, steps: [Step]) {
  // As NOTES.md says, a file that's just as a cut-off plan found it, or was to leave it, doesn't
  // count as an edit. That's all that the server is excused.
  for path, content in disk {
    if stored.get(path) == content or @unfinished.any(end => end.get(path) == content) {
      @common[path] = content
    }
  }

  @common.retain((path, _) => disk.has(path) or stored.has(path))
  @unfinished.clear()
  (@listed, @outcome) = (disk, disk)
  for step in steps { samples.carry_out(edit @outcome, step) }

  // A device may show its user what the commit is going to do, so the steps have to say just that.
  var announced = copy stored
  for step in steps { samples.carry_out_stored(edit announced, step) }
  expect announced == if @is_read_only { stored } else { @outcome }

  expect @lost(disk, stored) == [] and @lost(stored, disk) == []
  if not @was_cut_off { expect @revived(stored) == [] }
  if not steps.has(:commit) { @note_commit(stored) }
}

// The paths of one side's files that the outcome ought to have, and doesn't.
fn Ledger.lost(self, side: Listing, other: Listing) -> List<Text> {
  side.keys().filter(path => {
    content = side[path]
    is_given_up = @common.get(path) == content and other.get(path) != content
    not (@outcome.get(path) == content
      or is_given_up
      or (other.get(path) != content and @has_moved(side, other, content))
      or (not other.has(path) and @has_taken_an_edit(side, other, path)))
  })
}

// Whether the outcome has this content at a path where neither side had it.
fn Ledger.has_moved(self, side: Listing, other: Listing, content: Content) -> Bool {
  @outcome.any((to, found) => found == content and side.get(to) != found and other.get(to) != found)
}

// Whether this is a renamed file whose old version the other side no longer has.
fn Ledger.has_taken_an_edit(self, side: Listing, other: Listing, path: Str) -> Bool {
  @outcome.has(path) and @common.any((from, content) => {
    content == side[path] and not side.has(from) and other.get(from) != content
  })
}

// The paths of files that were deleted or replaced, and that the outcome has all the same.
fn Ledger.revived(self, stored: Listing) -> List<Text> {
  @common.keys().filter(path => {
    content = @common[path]
    is_wanted = stored.get(path) == content and (@is_read_only or @listed.get(path) == content)
    @outcome.get(path) == content and not is_wanted
  })
}

pub fn Ledger.note_commit(edit self, stored: Listing) {
  @unfinished = [@listed, stored]
  @was_cut_off = @listed != @outcome
  if @is_read_only {
    @common.retain((path, content) => @listed.get(path) == content)
    @unfinished[0] = @common
  } else {
    expect stored == @outcome
    @common = @listed
  }
}

// For any step but the commit.
pub fn Ledger.note_step(edit self, step: Step) {
  match step {
    :finish => (@unfinished, @was_cut_off) = ([], false)
    :conflict_copy(_) if @is_read_only => {}
    :upload(_) => {}
    else => samples.carry_out(edit @common, step)
  }
}
