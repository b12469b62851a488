// The quota on an owner's bytes, and the model that covers shares too.
import tasks
import server/scenarios { start }
import ./clients { add_folder, is_forbidden, sign_up, stored_paths }
import ./fake_devices { enroll }
import ./quota_model
import ./setup {
  big, commit_files, expect_after_syncs, expect_no_start, small, with_folder, with_server,
  with_settings,
}

test "the server doesn't start unless its limits are positive whole numbers" with scenarios {
  expect_no_start(
    each("OWNER_PATHS", "OWNER_BYTES", "HISTORY_PATHS", "HISTORY_BYTES"),
    each("0", "-1", "1.5", "many"),
  )
}

test "a nearly full owner can add a small file by deleting a large one" with scenarios {
  with_folder(["OWNER_BYTES=1000"], ["big={big}"], (ann, folder, laptop, _) => {
    laptop.write("small", small)
    _ = laptop.plan()
    expect is_forbidden(laptop.upload(small, small), "over_quota")

    laptop.set_files("small={small}")
    expect laptop.sync() == "delete_stored big, upload small, commit"
    expect stored_paths(ann, folder) == ["small"]
  })
}

test "bytes that were uploaded for a deletion can't be committed without it" with scenarios {
  with_folder(["OWNER_BYTES=1000"], ["big={big}"], (ann, folder, laptop, _) => {
    laptop.set_files("small={small}")
    _ = laptop.plan()
    expect laptop.upload(small, small).status() == 204

    laptop.write("big", big)
    expect is_forbidden(laptop.commit(laptop.plan()), "over_quota")
    expect stored_paths(ann, folder) == ["big"]
  })
}

test "of two folders that commit at once, only one gets the last of the room" with scenarios {
  with_folder(["OWNER_BYTES=1000"], ["big={big}"], (ann, _, laptop, _) => {
    var racers = [enroll(ann, add_folder(ann), "pc"), enroll(ann, add_folder(ann), "pc")]
    for edit racer in racers { racer.write("a", small) }
    start(["OWNER_BYTES=1300"])
    plans = racers.map(racer => racer.plan())
    for racer in racers { expect racer.upload(small, small).status() == 204 }

    start(["OWNER_BYTES=1299"])
    statuses =
      simulate(only: [], () => tasks.map_index(2, i => racers[i].commit(plans[i]).status()))
    expect statuses.sorted() == [204, 403] and laptop.sync() == ""
  })
}

test "of two uploads that arrive at once, only one gets the last of the room" with scenarios {
  with_folder(["OWNER_BYTES=1000"], ["big={big}"], (_, _, laptop, _) => {
    texts = ["1".repeat(100), "2".repeat(100)]
    for i, text in texts { laptop.write("{i}", text) }
    _ = laptop.plan()
    twin = copy laptop
    statuses =
      simulate(only: [], () => tasks.map_index(2, i => twin.upload(texts[i], texts[i]).status()))
    expect statuses.sorted() == [204, 403]
  })
}

test "no upload takes an owner past twice a quota that has been lowered" with scenarios {
  with_folder(["OWNER_BYTES=1000"], ["big={big}"], (ann, folder, laptop, _) => {
    laptop.set_files("small={small}")
    start(["OWNER_BYTES=549"])
    _ = laptop.plan()
    expect is_forbidden(laptop.upload(small, small), "over_quota")
    start(["OWNER_BYTES={each(550, Int.max_value())}"])
    _ = laptop.sync()
    expect stored_paths(ann, folder) == ["small"]
  })
}

test "an owner's uploads that are still arriving are within twice the quota" with scenarios {
  with_settings(["OWNER_BYTES=1000"], () => {
    (ann, bo) = (sign_up("ann"), sign_up("bo"))
    var senders = [ann, ann, ann, bo].map(owner => enroll(owner, add_folder(owner), "pc"))
    for edit sender in senders {
      sender.write("big", big)
      _ = sender.plan()
      sender.client = sender.client.with_slow_body(10s)
    }

    statuses = tasks.map_index(4, i => senders[i].upload(big, big).status())
    expect statuses[..3].sorted() == [204, 403, 503] and statuses[3] == 204

    // Their room is free again, and what could never fit is refused for good.
    huge = "h".repeat(2001)
    senders[0].set_files("huge={huge}, a=1")
    _ = senders[0].plan()
    expect is_forbidden(senders[0].upload(huge, huge), "over_quota")
    expect senders[0].upload("1", "1").status() == 204
  })
}

test "an upload that another device has since stored doesn't count twice" with scenarios {
  with_folder(["OWNER_BYTES=400"], (_, _, laptop, desktop) => {
    laptop.set_files("a={small}, c=1")
    _ = laptop.plan()
    expect laptop.upload(small, small).status() == 204
    desktop.set_files("b={small}")
    expect_after_syncs(edit desktop, edit laptop, "a={small}, b={small}, c=1")
  })
}

test "a device that's over the quota receives changes once it skips what doesn't fit"
    with scenarios {
  with_folder(["OWNER_BYTES=10"], (_, _, laptop, desktop) => {
    commit_files(edit desktop, "a=1")
    text = "b".repeat(11)
    laptop.write("big", text)
    expect laptop.plan().summary() == "upload big, commit, download a, finish"
    expect is_forbidden(laptop.upload(text, text), "over_quota")

    laptop.skip = ["big"]
    expect laptop.sync() == "download a, finish"
  })
}

test "an upload that isn't committed holds its room until its device skips it" with scenarios {
  with_folder(["OWNER_BYTES=10"], (_, _, laptop, desktop) => {
    text = "b".repeat(10)
    laptop.write("big", text)
    _ = laptop.plan()
    expect laptop.upload(text, text).status() == 204
    desktop.write("a", "1")
    _ = desktop.plan()
    expect is_forbidden(desktop.upload("1", "1"), "over_quota")

    laptop.skip = ["big"]
    expect laptop.plan().steps == []
    expect desktop.sync() == "upload a, commit"
  })
}

test "a request is refused just if it would take its owner past a quota" (seed: Int)
    with scenarios {
  set_time_limit(5m)
  with_server(() => quota_model.play(seed))
}
