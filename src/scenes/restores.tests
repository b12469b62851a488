// Restoring an earlier version.
import tasks
import server/scenarios { kill, start }
import ../samples
import ./clients {
  content_at, expect_restored, files_at, history_of, is_forbidden, is_missing, restore,
  stored_paths,
}
import ./setup { big, expect_after_syncs, small, with_folder }

test "a wipe is undone, and a restore loses no edit that was on its way" with scenarios {
  with_folder(commits: ["a=1, d/b=2", "a=3, d/b=2", ""], (ann, folder, laptop, desktop) => {
    expect history_of(ann, folder).summary()
      == "0..3: 3 by laptop +0 ~0 -2, 2 by laptop +0 ~1 -0, 1 by laptop +2 ~0 -0"
    expect history_of(ann, folder, "?path=d/b").commits.map(it => (it.version, it.size))
      == [(3, none), (1, some(1))]
    expect files_at(ann, folder, 1) == samples.listing_of("a=1, d/b=2")
    expect ann.get(content_at(folder, "1")).body == "1"
    expect desktop.download("1").status() == 404

    kill()
    start([])
    expect_restored(restore(ann, folder, 2), 4, added: 2)
    expect laptop.sync() == "download a, download d/b, finish"
    expect desktop.sync() == "download a, download d/b, finish"
    expect laptop.sync() == "" and desktop.sync() == "" and laptop.has_just("a=3, d/b=2")

    desktop.write("a", "4")
    plan = desktop.plan()
    expect desktop.upload("4", "4").status() == 204
    expect_restored(restore(ann, folder, 1, "a"), 5, changed: 1)
    expect ann.get("{folder}/history").json_at("commits.0.by") == "null"
    refused = desktop.commit(plan)
    expect refused.status() == 409 and refused.text_at("error") == "stale"
    expect_after_syncs(edit desktop, edit laptop, "a=1, a (conflict from desktop)=4, d/b=2")
  })
}

test "restoring a path leaves other files, unless it's exact" with scenarios {
  with_folder(commits: ["d/a=1, d/b=2, dd=3", "d/a.locked=1, d/b=2"], (ann, folder, _, _) => {
    expect history_of(ann, folder, "?limit=1").summary() == "0..2: 2 by laptop +1 ~0 -2"
    expect_restored(restore(ann, folder, 1, "d"), 3, added: 1)
    expect stored_paths(ann, folder) == ["d/a", "d/a.locked", "d/b"]
    expect_restored(restore(ann, folder, 1, "d"), 3)
    expect_restored(restore(ann, folder, 1, "d", exact: true), 4, deleted: 1)
    expect stored_paths(ann, folder) == ["d/a", "d/b"]
    expect_restored(restore(ann, folder, 3, exact: true), 5, added: 1)
    expect stored_paths(ann, folder) == ["d/a", "d/a.locked", "d/b"]
  })
}

test "a restore is refused if nothing was there, or a file is in the way" with scenarios {
  with_folder(commits: ["d/a=1", "d=2"], (ann, folder, _, _) => {
    for refused in [restore(ann, folder, 1), restore(ann, folder, 1, "d/a", exact: true)] {
      expect refused.status() == 409 and refused.text_at("error") == "in_the_way"
      expect refused.text_at("path") == "d" and refused.text_at("message").starts_with(`"d" `)
    }

    expect is_missing(restore(ann, folder, 1, "z"), "not_found")
    expect is_missing(restore(ann, folder, 9, "z"), "no_such_version")
    for body in [`{}`, `{"version":1,"path":""}`, `{"version":1,"path":"d/"}`] {
      expect ann.post("{folder}/restore", body).status() == 400
    }

    expect_restored(restore(ann, folder, 1, exact: true), 3, added: 1, deleted: 1)
    expect stored_paths(ann, folder) == ["d/a"]
    expect restore(ann, folder, 2, "d").text_at("path") == "d"
    expect_restored(restore(ann, folder, 2, "d", exact: true), 4, added: 1, deleted: 1)
  })
}

test "the restore of a wiped folder can be undone too" with scenarios {
  with_folder(commits: ["a=1", ""], (ann, folder, _, _) => {
    expect_restored(restore(ann, folder, 1), 3, added: 1)
    expect_restored(restore(ann, folder, 2), 3)
    expect_restored(restore(ann, folder, 2, exact: true), 4, deleted: 1)
  })
}

test "a restore is held to the quota as a commit is" with scenarios {
  more = "m".repeat(700)
  commits: List<Text> = ["big={big}", "small={small}", "small={small}, more={more}"]
  with_folder(["OWNER_BYTES=1000"], commits.map(files => files[..]), (ann, folder, _, _) => {
    expect is_forbidden(restore(ann, folder, 1), "over_quota")
    expect history_of(ann, folder).version == 3 and stored_paths(ann, folder) == ["more", "small"]
    expect_restored(restore(ann, folder, 1, exact: true), 4, added: 1, deleted: 2)
    expect stored_paths(ann, folder) == ["big"]
  })
}

test "whatever fails during a restore, it's all or nothing, and both versions keep their bytes"
    with scenarios {
  set_time_limit(5m)
  (earlier, later) = ("a=1, b=2", "a=3, c=4")
  with_folder(commits: [earlier, later], (ann, folder, laptop, _) => {
    simulate(() => { _ = restore(ann, folder, 1, exact: true) })
    _ = laptop.sync()
    expect laptop.has_just(earlier) or laptop.has_just(later)
    for text in ["1", "2", "3", "4"] { expect ann.get(content_at(folder, text)).body == text }
    expect files_at(ann, folder, 2) == samples.listing_of(later)
    expect restore(ann, folder, 1, exact: true).int_at("version") == 3
  })
}

test "a restore that a cut-off sync had begun to receive loses no edit" with scenarios {
  with_folder(commits: ["a=1", "a=2"], (ann, folder, laptop, _) => {
    expect_restored(restore(ann, folder, 1), 3, changed: 1)
    plan = laptop.plan()
    for step in plan.steps[..each(0, 1)] { expect laptop.carry_out(plan, step) }
    laptop.write("a", "3")
    expect_restored(restore(ann, folder, 2), 4, changed: 1)
    _ = laptop.sync()
    expect laptop.has_just("a=2, a (conflict from laptop)=3")
  })
}

test "a restore and a commit at once lose neither's files" with scenarios {
  with_folder(commits: ["a=1, b=2", "a=1"], (ann, folder, laptop, _) => {
    laptop.write("a", "3")
    plan = laptop.plan()
    expect laptop.upload("3", "3").status() == 204
    twin = copy laptop
    statuses = simulate(only: [], () => tasks.map_index(3, i => {
      if i == 0 { twin.commit(plan).status() } else { restore(ann, folder, 1, "b").status() }
    }))

    expect statuses == [204, 200, 200] or statuses == [409, 200, 200]
    _ = laptop.sync()
    expect laptop.has_just("a=3, b=2") and history_of(ann, folder).version == 4
  })
}
