// Listings that skip some paths.
import tasks
import server/scenarios { kill, start }
import ../samples
import ../steps
import ./clients { files_at, history_of, is_forbidden, is_missing, stored_paths }
import ./fake_devices { FakeDevice, enroll }
import ./setup { expect_after_syncs, with_folder }

const four_files = "mail.pst=1, d/x=2, d/y=3, dd=4"

test "a locked file that's skipped isn't deleted" with scenarios {
  with_folder(commits: [four_files], (ann, folder, laptop, desktop) => {
    laptop.set_files("d/x=2, d/y=3, dd=5")
    laptop.skip = ["mail.pst"]
    expect laptop.sync() == "upload dd, commit"
    expect history_of(ann, folder).summary() == "0..2: 2 by laptop +0 ~1 -0, 1 by laptop +4 ~0 -0"
    expect desktop.sync() == "download dd, finish"

    laptop.write("mail.pst", "1")
    laptop.skip = []
    expect laptop.sync() == ""
  })
}

test "a new device doesn't download a folder until it stops skipping it" with scenarios {
  with_folder(commits: [four_files], (ann, folder, _, _) => {
    var tablet = enroll(ann, folder, "tablet", each("read_write", "read_only"))
    tablet.skip = ["d"]
    expect tablet.sync() == "download dd, download mail.pst, finish"
    expect tablet.sync() == ""
    expect history_of(ann, folder).version == 1
    expect files_at(ann, folder, 1) == samples.listing_of(four_files)

    tablet.skip = []
    expect tablet.sync() == "download d/x, download d/y, finish"
  })
}

test "a skipped edit isn't uploaded until the next sync, and makes no conflict" with scenarios {
  with_folder(commits: [four_files], (_, _, laptop, _) => {
    laptop.set_files("mail.pst=1, d/x=6, d/y=7, dd=4")
    laptop.skip = ["d/x"]
    plan = laptop.plan()
    expect plan.summary() == "upload d/y, commit"
    expect is_missing(laptop.upload("6", "6"), "not_wanted")
    for step in plan.steps { expect laptop.carry_out(plan, step) }

    kill()
    start([])
    laptop.skip = []
    expect laptop.sync() == "upload d/x, commit"
  })
}

test "a file that's moved into a skipped folder counts as deleted" with scenarios {
  with_folder(commits: [four_files], (ann, folder, laptop, _) => {
    laptop.set_files("mail.pst=1, d/x=2, d/y=3, d/z=4")
    laptop.skip = ["d"]
    expect laptop.sync() == "delete_stored dd, commit"
    expect stored_paths(ann, folder) == ["d/x", "d/y", "mail.pst"]
  })
}

test "the entries of skip may repeat, overlap or match nothing" with scenarios {
  with_folder(commits: [four_files], (ann, folder, laptop, _) => {
    laptop.set_files("")
    laptop.skip = ["d", "d/x", "d", "dd", "mail.pst", "nothing"]
    expect laptop.sync() == "" and history_of(ann, folder).version == 1
  })
}

test "an invalid skip is refused, and leaves the open plan good" with scenarios {
  with_folder(commits: [four_files], (_, _, laptop, _) => {
    laptop.write("dd", "5")
    plan = laptop.plan()
    many = List.filled_by(1001, i => "{i}")
    invalid: List<List<Text>> = [["../a"], ["d/"], [""], many, List.filled(1001, Text("d"))]
    for skip in invalid {
      expect FakeDevice { ..laptop, skip }.submit().status() == 400
    }

    for step in plan.steps { expect laptop.carry_out(plan, step) }

    laptop.skip = many[..1000]
    expect laptop.sync() == ""
  })
}

test "an empty skip skips nothing, and skipped files are checked like any others" with scenarios {
  with_folder(commits: [four_files], (_, _, laptop, _) => {
    expect laptop.client.post("/plans", `{"files":[],"skip":[]}`).int_at("steps.size") == 5
    laptop.write("d", "5")
    laptop.skip = ["d"]
    expect laptop.submit().text_at("error") == "paths_clash"
  })
}

test "skipped stored files count toward a share" with scenarios {
  with_folder(["OWNER_PATHS=11"], [four_files], (ann, folder, _, _) => {
    refused = FakeDevice { ..enroll(ann, folder, "tablet"), skip: ["d"] }.submit()
    expect is_forbidden(refused, "too_many_paths")
    expect refused.text_at("message").contains("make that 12,")
  })
}

test "a download that a lock cut off is skipped, and made later without a conflict" with scenarios {
  with_folder(commits: [four_files], (_, _, laptop, desktop) => {
    desktop.write("mail.pst", "5")
    _ = desktop.sync()
    expect laptop.plan().summary() == "download mail.pst, finish"
    locked = FakeDevice {
      ..laptop,
      disk: samples.listing_of("d/x=2, d/y=3, dd=4"),
      skip: ["mail.pst"],
    }

    expect locked.plan().steps == []

    kill()
    start([])
    expect laptop.sync() == "download mail.pst, finish"
  })
}

test "a sync that skips a file can't undo a commit of it that's made at the same time"
    with scenarios {
  with_folder(commits: [four_files], (_, _, laptop, desktop) => {
    laptop.set_files("d/x=2, d/y=3, dd=5")
    laptop.skip = ["mail.pst"]
    desktop.write("mail.pst", "6")
    racers = [copy laptop, copy desktop]
    synced = simulate(only: [], () => tasks.map_index(2, i => {
      var racer = copy racers[i]
      racer.try_to_sync()
      racer
    }))

    (laptop, desktop) = (synced[0], synced[1])
    laptop.write("mail.pst", "1")
    laptop.skip = []
    expect_after_syncs(edit laptop, edit desktop, "mail.pst=6, d/x=2, d/y=3, dd=5")
  })
}
