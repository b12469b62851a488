// Uploads and downloads.
import server/scenarios {
  Reply, becomes_true, count_files_containing, kill, main_host, start, stored_rows,
}
import ./clients { add_folder, content_at }
import ./fake_devices { enroll }
import ./setup { big, commit_files, with_folder }

fn is_wrong_content(reply: Reply) -> Bool {
  reply.status() == 422 and reply.text_at("error") == "wrong_content"
}

test "an upload has to be in the plan, and be what was listed" with scenarios {
  with_folder((_, _, laptop, desktop) => {
    laptop.set_files("a=one, empty=")
    expect laptop.upload("one", "one").text_at("error") == "not_wanted"
    _ = laptop.plan()
    expect desktop.upload("one", "one").text_at("error") == "not_wanted"
    for wrong in ["two", "on", "one more"] { expect laptop.upload("one", wrong).status() == 422 }
    for text in ["one", "one", ""] { expect laptop.upload(text, text).status() == 204 }
  })
}

test "a file that grew during a sync is the wrong content, and its plan stays good" with scenarios {
  with_folder((_, _, laptop, _) => {
    laptop.set_files("a=abc")
    plan = laptop.plan()
    for grown in ["abcd", "abc".repeat(100_000)] {
      expect is_wrong_content(laptop.upload("abc", grown))
      expect is_wrong_content(laptop.upload_in_chunks("abc", grown, 65_536))
    }

    refused = laptop.commit(plan)
    expect refused.status() == 409 and refused.text_at("error") == "upload_missing"
    for step in plan.steps { expect laptop.carry_out(plan, step) }
  })
}

test "any bytes but the listed ones are the wrong content, and nothing is kept of them" (
  listed: Text,
  kept: u8,
  added: Text,
  chunk_size: u8?,
  was_sent: Bool,
) with scenarios {
  set_time_limit(5m)
  sent = "{listed.first_bytes(kept)}{added}"
  with_folder((_, _, laptop, desktop) => {
    laptop.write("a", listed)
    plan = laptop.plan()
    if was_sent { expect laptop.upload(listed, listed).status() == 204 }

    before = (stored_rows("uploads"), stored_rows("kit_files"))
    reply = match chunk_size {
      some(size) => laptop.upload_in_chunks(listed, sent, 1 + Int(size))
      none => laptop.upload(listed, sent)
    }

    if sent == listed {
      expect reply.status() == 204
    } else {
      expect is_wrong_content(reply)
        and (stored_rows("uploads"), stored_rows("kit_files")) == before
    }

    if not was_sent { expect laptop.upload(listed, listed).status() == 204 }
    expect laptop.commit(plan).status() == 204
    _ = desktop.sync()
    expect desktop.disk == laptop.disk
  })
}

test "an upload that's too long leaves nothing on the disk, and is told so even over the quota"
    with scenarios {
  with_folder(["OWNER_BYTES=1000"], ["big={big}"], (_, _, laptop, _) => {
    listed = "l".repeat(each(50, 500, 5000))
    laptop.write("a", listed)
    _ = laptop.plan()
    expect is_wrong_content(laptop.upload(listed, "{listed}l"))
    if listed.size <= 2000 {
      expect is_wrong_content(laptop.upload_in_chunks(listed, "{listed}l", 10))
    }

    expect becomes_true(1m, () => count_files_containing("l".repeat(10)) == 0)
  })
}

test "uploaded bytes are kept for the next plan, as long as it needs them" with scenarios {
  with_folder((_, _, laptop, _) => {
    laptop.set_files("a=one, b=two")
    _ = laptop.plan()
    expect laptop.upload("one", "one").status() == 204
    expect laptop.plan().summary() == "upload a without bytes, upload b, commit"

    laptop.set_files("b=two")
    _ = laptop.plan()
    laptop.set_files("a=one")
    expect laptop.plan().summary() == "upload a, commit"
  })
}

test "content can only be had from a folder that has it now" with scenarios {
  with_folder(commits: ["a=secret"], (ann, _, laptop, _) => {
    var elsewhere = enroll(ann, add_folder(ann), "pc")
    expect laptop.download("secret").body == "secret"
    expect elsewhere.download("secret").status() == 404
    elsewhere.set_files("a=secret")
    expect elsewhere.plan().summary() == "upload a, commit"

    laptop.set_files("")
    _ = laptop.sync()
    expect laptop.download("secret").status() == 404
  })
}

test "a stored file that's damaged can be skipped, and mended by a device that has it"
    with scenarios {
  with_folder((ann, folder, laptop, desktop) => {
    text = "a".repeat(100_000)
    commit_files(edit laptop, "a={text}, z=1")
    kill()
    main_host().edit_disk(disk => {
      blobs = disk.files.keys().filter(path => path.starts_with("data/blobs/"))
      largest = blobs.max_by(path => disk.files[path].size) else panic("nothing is stored")
      disk.files[largest].truncate(50_000)
    })

    start([])
    expect desktop.download(text).status() == 503
    desktop.skip = ["a"]
    expect desktop.sync() == "download z, finish"

    for files in ["z=1", "a={text}, z=1"] { commit_files(edit laptop, files) }
    desktop.skip = []
    expect desktop.sync() == "download a, finish" and desktop.disk == laptop.disk
    expect ann.get(content_at(folder, text)).body == text
  })
}
