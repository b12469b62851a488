// Reading a folder's history, and its limits.
import server/scenarios { becomes_true, count_files_containing, kill, move_clock, start }
import ../samples
import ./clients {
  add_folder, content_at, expect_restored, files_at, history_of, is_forbidden, is_missing, restore,
  sign_up,
}
import ./fake_devices { enroll }
import ./history_model
import ./setup { big, commit_files, with_folder, with_server }

// Four different texts of 400 bytes.
const drafts: List<Text> = List.filled_by(4, i => "draft {i}.".repeat(50))

// Files named from `first` up to `end`, which all have this text.
fn numbered(first: Int, end: Int, text: Str) -> Text {
  List.filled_by(end - first, i => "{first + i}={text}").join(", ")
}

test "the history lists each commit, newest first, a page at a time" with scenarios {
  with_folder((ann, folder, laptop, _) => {
    expect ann.get("{folder}/history").body == `{"version":0,"oldest":0,"commits":[],"next":null}`
    for files in ["a=1, b=2", "a=3, b=2", "a=3, c=2"] { commit_files(edit laptop, files) }
    expect laptop.sync() == "" and ann.delete("{folder}/devices/{laptop.id}").status() == 204
    expect ann.get("{folder}/history").is_time_near("commits.0.at", 0s)

    first = history_of(ann, folder, "?limit=2")
    expect first.summary() == "0..3: 3 by laptop +1 ~0 -1, 2 by laptop +0 ~1 -0"
    rest = history_of(ann, folder, "?from={first.next else ""}")
    expect rest.summary() == "0..3: 1 by laptop +2 ~0 -0" and rest.next is none
    expect ann.get("{folder}/history?limit={each(0, 1001)}").status() == 400
  })
}

test "a file's history has just its commits, and what each left" with scenarios {
  with_folder(commits: ["a=1, d/b=2", "a=3, d/b=2, d/bb=4", ""], (ann, folder, _, _) => {
    expect history_of(ann, folder, "?path=d/b").summary()
      == "0..3: 3 by laptop +0 ~0 -3, 1 by laptop +2 ~0 -0"
    first = ann.get("{folder}/history?path=d/b&limit=1")
    expect first.json_at("commits.0.size") == "null" and first.json_at("commits.0.sha256") == "null"
    rest = ann.get("{folder}/history?path=d/b&from={first.text_at("next")}")
    expect rest.int_at("commits.0.size") == 1 and rest.json_at("next") == "null"
    expect rest.text_at("commits.0.sha256") == samples.content_of("2").sha256

    expect history_of(ann, folder, "?path=d").summary() == "0..3: "
    expect ann.get("{folder}/history?path=../a").status() == 400
    expect not ann.get("{folder}/history").contains(`"sha256"`)
  })
}

test "each version lists the files that it had" with scenarios {
  commits: List<Str> = [
    "a=1, d/b=2, d.x=1, é=1",
    "a=3, d/b=2, d.x=1, da=",
    "d=1, z=5",
    "a=1, d/b=4, z=5",
  ]
  with_folder(commits: commits, (ann, folder, _, _) => {
    for version, files in [""] + commits {
      expect files_at(ann, folder, version) == samples.listing_of(files)
    }

    expect ann.get("{folder}/files?version=4").body == ann.get("{folder}/files").body
    expect ann.get("{folder}/files?version=1&from=junk").int_at("files.size") == 4
    for version in [-1, 5, Int.max_value()] {
      expect is_missing(ann.get("{folder}/files?version={version}"), "no_such_version")
    }
  })
}

test "the owner can download any version's content, and a device only what's stored"
    with scenarios {
  with_folder(commits: ["a=one, b=two", "a=three, b=two"], (ann, folder, laptop, _) => {
    kill()
    start([])
    for text in ["one", "two", "three"] { expect ann.get(content_at(folder, text)).body == text }
    expect laptop.download("one").status() == 404
    expect ann.get(content_at(add_folder(ann), "one")).status() == 404

    // Knowing an old checksum doesn't get it stored, and an upload is in no version.
    laptop.set_files("a=one, b=four")
    plan = laptop.plan()
    expect plan.summary() == "upload a, upload b, commit"
    expect laptop.upload("four", "four").status() == 204
    expect laptop.commit(plan).text_at("error") == "upload_missing"
    expect ann.get(content_at(folder, "four")).status() == 404
  })
}

test "history takes none of the quota, however much of it there is" with scenarios {
  texts = List.filled_by(5, i => "{i}".repeat(900))
  with_folder(["OWNER_BYTES=1000"], (ann, folder, laptop, _) => {
    for text in texts + texts { commit_files(edit laptop, "a={text}") }
    commit_files(edit laptop, "a={texts[4]}, b={"b".repeat(100)}")
    laptop.write("c", "1")
    _ = laptop.plan()
    expect is_forbidden(laptop.upload("1", "1"), "over_quota")
    expect ann.get(content_at(folder, texts[0])).body == texts[0]
  })
}

test "the oldest commits are forgotten until the bytes fit, and theirs leave the disk"
    with scenarios {
  with_folder(["HISTORY_BYTES=1000"], (ann, folder, laptop, _) => {
    for text in drafts[..3] { commit_files(edit laptop, "a={text}") }
    expect history_of(ann, folder).oldest == 0
    commit_files(edit laptop, "a={drafts[3]}")
    expect history_of(ann, folder).summary() == "2..4: 4 by laptop +0 ~1 -0, 3 by laptop +0 ~1 -0"
    expect is_missing(ann.get("{folder}/files?version=1"), "no_such_version")
    expect ann.get(content_at(folder, drafts[0])).status() == 404
    expect becomes_true(1m, () => count_files_containing(drafts[0]) == 0)
    expect ann.get(content_at(folder, drafts[1])).body == drafts[1]
    expect is_missing(restore(ann, folder, 1), "no_such_version")
    expect_restored(restore(ann, folder, 2), 5, changed: 1)
    expect history_of(ann, folder).oldest == 2
  })
}

test "an owner's folders share the limit on paths, and a history can be deleted" with scenarios {
  with_folder(["HISTORY_PATHS=5"], ["a={big}, b=2, c=3"], (ann, p, laptop, _) => {
    q = add_folder(ann)
    var pc = enroll(ann, q, "pc")
    move_clock(-1h)  // Commits are forgotten in the order that they were made.
    commit_files(edit pc, "a=1, b=2")
    commit_files(edit laptop, "a=4, b=2, c=3")
    expect history_of(ann, p).oldest == 1 and history_of(ann, q).oldest == 0

    expect ann.delete("{p}/history").status() == 204
    expect history_of(ann, p).summary() == "2..2: " and history_of(ann, q).oldest == 0
    expect ann.get(content_at(p, big)).status() == 404 and laptop.sync() == ""
    expect becomes_true(1m, () => count_files_containing(big) == 0)
    expect files_at(ann, p, 2) == laptop.disk
  })
}

test "deleting the history leaves an open plan good" with scenarios {
  with_folder(commits: ["a=1"], (ann, folder, laptop, _) => {
    laptop.write("b", "2")
    plan = laptop.plan()
    expect laptop.upload("2", "2").status() == 204
    expect ann.delete("{folder}/history").status() == 204
    expect laptop.commit(plan).status() == 204
    expect history_of(ann, folder).summary() == "1..2: 2 by laptop +1 ~0 -0"
  })
}

test "a busy folder doesn't end undo in one whose history has few paths" with scenarios {
  with_folder(["HISTORY_PATHS=80"], ["thesis=1", ""], (ann, p, _, _) => {
    q = add_folder(ann)
    var pc = enroll(ann, q, "pc")
    commit_files(edit pc, numbered(0, 50, "1"))
    edited = "{numbered(0, 30, "2")}, {numbered(30, 50, "1")}"
    commit_files(edit pc, edited)
    expect history_of(ann, p).oldest == 0 and history_of(ann, q).oldest == 1
    expect_restored(restore(ann, p, 1), 3, added: 1)

    commit_files(edit pc, "{edited}, {numbered(50, 131, "1")}")
    expect history_of(ann, p).summary() == "1..3: 3 by null +1 ~0 -0, 2 by laptop +0 ~0 -1"
    expect history_of(ann, q).summary() == "3..3: "
  })
}

test "a busy folder doesn't end undo in one whose history has few bytes" with scenarios {
  (size, oldest) = each((10, (0, 2)), (11, (2, 0)))
  with_folder(["HISTORY_BYTES=400"], ["thesis={"t".repeat(size)}", ""], (ann, p, _, _) => {
    q = add_folder(ann)
    var pc = enroll(ann, q, "pc")
    for i in 0..3 { commit_files(edit pc, "a={"{i}".repeat(200)}") }
    expect (history_of(ann, p).oldest, history_of(ann, q).oldest) == oldest
  })
}

test "a history that's over a lowered limit refuses no sync, and fits after it" with scenarios {
  with_folder(["OWNER_BYTES=400"], (ann, folder, laptop, _) => {
    for text in drafts { commit_files(edit laptop, "a={text}") }
    start(["OWNER_BYTES=400", "HISTORY_BYTES=1", "HISTORY_PATHS={each(1, Int.max_value())}"])
    commit_files(edit laptop, "a={drafts[0]}")
    expect history_of(ann, folder).summary() == "5..5: "
    commit_files(edit laptop, "a={drafts[1]}")
  })
}

test "history is hidden from another owner, and refused to a device" with scenarios {
  with_folder(commits: ["a=1", ""], (ann, folder, laptop, _) => {
    bo = sign_up("bo")
    for (method, route, body) in [
      ("GET", "/history", ""),
      ("GET", "/history?path=a", ""),
      ("GET", "/files?version=1", ""),
      ("GET", "/files?version=9", ""),
      ("GET", content_at("", "1")[..], ""),
      ("POST", "/restore", `{"version":1}`),
      ("DELETE", "/history", ""),
    ] {
      hidden = bo.call(method, "{folder}{route}", body)
      expect is_missing(hidden, "not_found")
      expect hidden.body == bo.call(method, "/folders/missing{route}", body).body
      expect laptop.client.call(method, "{folder}{route}", body).status() == 401
    }

    expect history_of(ann, folder).commits.size == 2
  })
}

test "history and restores are just as a model with whole copies says" (seed: Int) with scenarios {
  set_time_limit(5m)
  with_server(() => history_model.play(seed))
}
