// Whole syncs, which take changes from one device to another.
import server/scenarios { kill, start }
import ./fake_devices { enroll }
import ./setup { commit_files, expect_after_syncs, with_folder }

test "files reach the other device, and an edit comes back" with scenarios {
  with_folder(commits: ["a=one, docs/b=two, empty="], (_, _, laptop, desktop) => {
    kill()
    start([])
    desktop.set_files("a=three, papers/b=two")
    _ = desktop.sync()
    expect laptop.sync() == "delete empty, rename docs/b > papers/b, download a, finish"
    expect_after_syncs(edit laptop, edit desktop, "a=three, papers/b=two")
  })
}

test "two offline edits of one file both reach both devices" with scenarios {
  with_folder(commits: ["a.txt=1"], (_, _, laptop, desktop) => {
    laptop.set_files("a.txt=2")
    desktop.set_files("a.txt=3")
    expect_after_syncs(edit laptop, edit desktop, "a.txt=2, a (conflict from desktop).txt=3")
  })
}

test "an edit outlives the deletion of its folder, whichever syncs first" with scenarios {
  with_folder(commits: ["d/a=1, d/b=2"], (_, _, laptop, desktop) => {
    (edited, deleted) = each(("d/a=3, d/b=2", ""), ("", "d/a=3, d/b=2"))
    laptop.set_files(edited)
    desktop.set_files(deleted)
    expect_after_syncs(edit laptop, edit desktop, "d/a=3")
  })
}

test "a read-only device receives changes, and makes none" with scenarios {
  with_folder(commits: ["a=1, b=2"], (ann, folder, laptop, _) => {
    var kiosk = enroll(ann, folder, "kiosk", "read_only")
    _ = kiosk.sync()
    expect kiosk.has_just("a=1, b=2")

    kiosk.set_files("a=3, c=4")
    plan = kiosk.plan()
    expect kiosk.upload("3", "3").status() == 403 and kiosk.commit(plan).status() == 403
    _ = kiosk.sync()
    expect kiosk.sync() == "" and laptop.sync() == ""

    laptop.set_files("a=5")
    _ = laptop.sync()
    _ = kiosk.sync()
    expect kiosk.has_just("a=5, a (conflict from kiosk)=3, c=4")
  })
}

test "paths that differ only in case, or are unsafe on Windows, are synced like any others"
    with scenarios {
  with_folder((_, _, laptop, desktop) => {
    files = "Readme=1, README=2, C:/a=3, NUL=4"
    commit_files(edit laptop, files)
    expect desktop.sync() == "download C:/a, download NUL, download README, download Readme, finish"
    expect desktop.has_just(files)
  })
}
