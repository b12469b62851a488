// Syncs that are cut off, meet a fault or overlap.
import json
import server/scenarios { TestClient, set_disk_fault }
import ../generated_syncs { Action, Server, Who }
import ../listings { Entry, Listing }
import ../samples
import ../steps { Step }
import ./clients { history_of, restore }
import ./fake_devices { FakeDevice, Plan, enroll }
import ./setup { expect_after_syncs, with_folder }

// The desktop is about to sync a conflict, a deletion and a new file, in the way that's passed in.
fn expect_recovery(troubled_sync: fn(edit FakeDevice)) {
  with_folder(commits: ["a=1, b=2"], (_, _, laptop, desktop) => {
    laptop.set_files("a=3, b=2")
    _ = laptop.sync()
    desktop.set_files("a=4, c=5")
    troubled_sync(edit desktop)
    expect_after_syncs(edit desktop, edit laptop, "a=3, a (conflict from desktop)=4, c=5")
  })
}

// The devices are in the order of `Who`.
type OverHttp {
  owner: TestClient,
  folder: Text,
  devices: List<FakeDevice>,
  plans: Map<Who, Plan> = Map(),
}

OverHttp is Server {
  fn add_text(edit self, text: Str) {
    for edit device in @devices { device.texts[samples.content_of(text).sha256] = text }
  }

  fn stored(self) -> Listing {
    files = @owner.get("{@folder}/files").json_at("files")
    entries = json.try_decode<List<Entry>>(files) else panic("a malformed list of files")
    samples.listing_from(entries)
  }

  fn plan(edit self, who: Who, disk: Listing, skip: [Text]) -> List<Step> {
    @devices[Int(who)].disk = disk
    @devices[Int(who)].skip = skip
    @plans[who] = @devices[Int(who)].plan()
    @plans[who].steps
  }

  fn accepts(edit self, who: Who, step: Step) -> Bool { @devices[Int(who)].send(@plans[who], step) }

  fn roll_back(edit self, versions: Int, path: Text?, exact: Bool) {
    version = max(history_of(@owner, @folder).version - versions, 0)
    expect restore(@owner, @folder, version, path, exact).status() is 200 | 404 | 409
  }
}

test "a sync that's cut off after any step goes on from there" with scenarios {
  with_folder(commits: ["a=1, b=2, c=3"], (_, _, laptop, desktop) => {
    laptop.set_files("a=4, d=2")
    _ = laptop.sync()
    desktop.set_files("a=5, b=2, c=3")
    plan = desktop.plan()
    expect plan.steps.size == 7
    for step in plan.steps[..each(0..7)] { expect desktop.carry_out(plan, step) }
    expect_after_syncs(edit desktop, edit laptop, "a=4, a (conflict from desktop)=5, d=2")
  })
}

test "a download isn't taken for an edit, even if its plan was never finished" with scenarios {
  with_folder(commits: ["a=1"], (_, _, laptop, desktop) => {
    laptop.set_files("a=2")
    _ = laptop.sync()
    plan = desktop.plan()
    expect desktop.carry_out(plan, plan.steps[0])
    laptop.set_files("a=3")
    expect_after_syncs(edit laptop, edit desktop, "a=3")
  })
}

test "a return to earlier content isn't lost to an edit made after a cut-off sync" with scenarios {
  with_folder(commits: ["a=1"], (_, _, laptop, desktop) => {
    laptop.set_files(each("a=2", "", "b=1"))
    _ = laptop.sync()
    plan = desktop.plan()
    expect desktop.carry_out(plan, plan.steps[0])
    desktop.write("a", "3")
    laptop.set_files("a=1")
    expect_after_syncs(edit laptop, edit desktop, "a=1, a (conflict from desktop)=3")
  })
}

test "after a cut-off sync, an old version under a new name isn't taken for a rename"
    with scenarios {
  with_folder(commits: ["a=1"], (_, _, laptop, desktop) => {
    laptop.set_files("a=2")
    _ = laptop.sync()
    plan = desktop.plan()
    expect desktop.carry_out(plan, plan.steps[0])
    desktop.write("a", "3")
    laptop.set_files("old=1")
    expect_after_syncs(edit laptop, edit desktop, "a=3, old=1")
  })
}

// This runs many times, with a crash, a power loss, a full disk or a failed sync at each write.
test "whatever fails during a sync, the next one makes a single conflict copy" with scenarios {
  set_time_limit(5m)
  expect_recovery(desktop => simulate(() => desktop.try_to_sync()))
}

test "a listing gets its plan even if a failed finish is still being saved" with scenarios {
  expect_recovery(desktop => {
    plan = desktop.plan()
    for step in plan.steps[..plan.steps.size - 1] { expect desktop.carry_out(plan, step) }
    set_disk_fault(:slow(2s))
    impatient = FakeDevice { ..desktop, client: desktop.client.with_timeout(100ms) }
    expect impatient.finish(plan).end is not :status(_)
    set_disk_fault(:ok)
  })
}

test "no generated edits and syncs lose anyone's work over HTTP" (turns: List<(Who, Action)>)
    with scenarios {
  with_folder((ann, folder, laptop, desktop) => {
    devices = [copy laptop, copy desktop, enroll(ann, folder, "kiosk", "read_only")]
    var server = OverHttp { owner: ann, folder, devices }
    generated_syncs.play(edit server, turns)
  })
}
