// Submitting a listing, and committing and finishing its plan.
import json
import tasks
import server/scenarios { Reply }
import ./clients { entry }
import ./fake_devices { FakeDevice }
import ./setup { commit_files, expect_after_syncs, with_folder }

fn submit_entries(device: FakeDevice, entries: [Text]) -> Reply {
  device.client.post("/plans", `{"files":[` + entries.join(",") + "]}")
}

test "a device submits its listing, and gets steps" with scenarios {
  with_folder((_, _, laptop, desktop) => {
    laptop.set_files("a.txt=one")
    upload = json.object()
      .put("action", "upload")
      .put("from", "a.txt")
      .put("to", "a.txt")
      .put("size", 3)
      .put("sha256", "7692c3ad3540bb803c020b3aee66cd8887123234ea0c6e7143c0add73ff431ed")
      .put("needs_bytes", true)
    expect laptop.submit().json_at("steps") == "[{upload.finish()},{`{"action":"commit"}`}]"
    expect desktop.plan().steps == []
  })
}

test "a listing that no folder could have is refused" with scenarios {
  with_folder((_, _, laptop, _) => {
    for bad in [entry("../a"), entry("a", -1), entry("a", (4 << 30) + 1), entry("a", 1, "abc")] {
      expect submit_entries(laptop, [bad]).status() == 400
    }

    expect submit_entries(laptop, [entry("a"), entry("a/b")]).text_at("error") == "paths_clash"
    expect laptop.client.post("/plans", each("\{}", `{"files":null}`)).status() == 400
  })
}

test "only an enrolled device gets a plan" with scenarios {
  with_folder((ann, folder, laptop, _) => {
    expect ann.post("/plans", `{"files":[]}`).status() == 401
    expect laptop.submit().status() == 201
    expect ann.delete("{folder}/devices/{laptop.id}").status() == 204
    expect laptop.submit().status() == 401
  })
}

test "nothing is stored until the commit, which needs all of the bytes" with scenarios {
  with_folder((_, _, laptop, desktop) => {
    laptop.set_files("a=one, b=two")
    plan = laptop.plan()
    expect laptop.upload("one", "one").status() == 204
    expect laptop.commit(plan).text_at("error") == "upload_missing"
    expect desktop.plan().steps == []

    expect laptop.upload("two", "two").status() == 204
    expect desktop.commit(plan).status() == 404
    for _ in 0..2 { expect laptop.commit(plan).status() == 204 }
    expect desktop.plan().summary() == "download a, download b, finish"
    expect laptop.plan().steps == []
  })
}

test "stored bytes needn't be sent again for a rename, a swap or a copy" with scenarios {
  with_folder(commits: ["a=1, b=2, c=3"], (_, _, laptop, _) => {
    laptop.set_files("a=2, b=1, d=3, e=3")
    expect laptop.sync()
      == "rename_stored c > d, upload a without bytes, upload b without bytes, "
        + "upload e without bytes, commit"
    expect laptop.sync() == ""
  })
}

test "a stored checksum with another size isn't taken for the stored file" with scenarios {
  with_folder((_, _, laptop, desktop) => {
    laptop.set_files("a=1")
    _ = laptop.sync()
    id = submit_entries(desktop, [entry("b", size: 2)]).text_at("id")
    expect desktop.client.post("/plans/{id}/commit", "").text_at("error") == "upload_missing"
  })
}

test "a plan that has been replaced can't be committed" with scenarios {
  with_folder(commits: ["a=1"], (_, _, laptop, _) => {
    laptop.set_files("")
    deleting = laptop.plan()
    laptop.set_files("a=1")
    expect laptop.plan().steps == []
    expect laptop.commit(deleting).status() == 404
  })
}

test "of two devices that commit at once, one is told to plan again" with scenarios {
  with_folder((_, _, laptop, desktop) => {
    laptop.set_files("a=1")
    desktop.set_files("a=2")
    racers = [(copy laptop, laptop.plan()), (copy desktop, desktop.plan())]
    expect laptop.upload("1", "1").status() == 204 and desktop.upload("2", "2").status() == 204
    replies = simulate(only: [], () => tasks.map_index(2, i => racers[i].0.commit(racers[i].1)))
    expect replies.map(reply => reply.status()).sorted() == [204, 409]

    loser = if replies[0].status() == 409 { laptop } else { desktop }
    conflict = "a (conflict from {loser.client.name})"
    expect loser.plan().summary()
      == "upload a > {conflict} without bytes, commit, "
        + "conflict_copy a > {conflict}, download a, finish"
  })
}

test "a plan is finished only after its commit" with scenarios {
  with_folder(commits: ["a=1"], (_, _, laptop, desktop) => {
    laptop.set_files("a=1, b=2")
    _ = laptop.sync()
    desktop.set_files("")
    plan = desktop.plan()
    expect desktop.finish(plan).text_at("error") == "not_committed"
    for step in plan.steps { expect desktop.carry_out(plan, step) }
    expect desktop.finish(plan).status() == 204
    expect_after_syncs(edit laptop, edit desktop, "b=2")
  })
}

test "a plan with no commit can be finished after another device's commit" with scenarios {
  with_folder((_, _, laptop, desktop) => {
    commit_files(edit laptop, "a=1")
    plan = desktop.plan()
    expect plan.summary() == "download a, finish" and desktop.carry_out(plan, plan.steps[0])
    commit_files(edit laptop, "a=1, b=2")
    expect desktop.finish(plan).status() == 204
    expect desktop.plan().summary() == "download b, finish"
  })
}

test "two listings from one device at once leave it with one working plan" with scenarios {
  with_folder(commits: ["a=1"], (_, _, laptop, desktop) => {
    laptop.set_files("a=2")
    twin = copy laptop
    statuses = simulate(only: [], () => tasks.map_index(2, _ => twin.submit().status()))
    expect statuses == [201, 201]
    expect_after_syncs(edit laptop, edit desktop, "a=2")
  })
}
