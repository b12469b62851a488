// An owner's folders and devices.
import server/scenarios { anonymous, day, kill, start, wait }
import ./clients { add_folder, entry, sign_up, try_to_add_folder, try_to_enroll }
import ./setup { with_folder, with_server }

test "a folder is made once for each idempotency key, even across a crash" with scenarios {
  with_server(() => {
    ann = sign_up("ann").with_header("idempotency-key", "k")
    first = add_folder(ann)
    kill()
    start([])
    expect add_folder(ann) == first
  })
}

test "a folder needs an owner and a name" with scenarios {
  with_server(() => {
    expect anonymous().post("/folders", `{"name":"Project"}`).status() == 401
    expect sign_up("ann").post("/folders", `{"name":""}`).status() == 400
  })
}

test "a folder's name has up to 100 characters, and an owner up to 20 folders" with scenarios {
  with_server(() => {
    ann = sign_up("ann")
    expect try_to_add_folder(ann, "é".repeat(100)).status() == 201
    expect try_to_add_folder(ann, "é".repeat(101)).status() == 400
    expect ann.post("/folders", `{"name":"Project"}`.pad_end(70_000)).status() == 413
    for _ in 2..=20 { expect try_to_add_folder(ann, "Project").status() == 201 }
    expect try_to_add_folder(ann, "Project").status() == 409
  })
}

test "an owner enrolls, lists and removes devices" with scenarios {
  with_server(() => {
    ann = sign_up("ann")
    (folder, other) = (add_folder(ann), add_folder(ann))
    enrolled = try_to_enroll(ann, folder, "kiosk", "read_only")
    expect enrolled.status() == 201
    listed = ann.get("{folder}/devices")
    expect listed.text_at("devices.0.access") == "read_only"
    expect not listed.contains(enrolled.text_at("key"))

    id = enrolled.text_at("id")
    expect ann.delete("{other}/devices/{id}").status() == 404
    expect ann.delete("{folder}/devices/{id}").status() == 204
    expect ann.get("{folder}/devices").int_at("devices.size") == 0
  })
}

test "a device needs a usable name, a stated access and room in its folder" with scenarios {
  with_server(() => {
    ann = sign_up("ann")
    folder = add_folder(ann)
    expect try_to_enroll(ann, folder, "a/b", "read_write").status() == 400
    expect ann.post("{folder}/devices", `{"name":"pc"}`).status() == 400
    for _ in 0..20 {
      expect try_to_enroll(ann, folder, "pc", "read_write").status() == 201
    }

    expect try_to_enroll(ann, folder, "pc", "read_write").status() == 409
    expect try_to_enroll(sign_up("bo"), folder, "pc", "read_write").status() == 404
  })
}

test "a device's name has up to 64 bytes" with scenarios {
  with_folder((ann, folder, _, _) => {
    expect try_to_enroll(ann, folder, "é".repeat(32), "read_write").status() == 201
    expect try_to_enroll(ann, folder, "é".repeat(33), "read_write").status() == 400
  })
}

test "a device's key can't act as the owner" with scenarios {
  with_folder((ann, folder, _, _) => {
    key = try_to_enroll(ann, folder, "kiosk", "read_only").text_at("key")
    kiosk = anonymous().with_header("authorization", "Bearer {key}")
    expect try_to_enroll(kiosk, folder, "pc", "read_write").status() == 401
  })
}

test "an old session needs the password to enroll a device" with scenarios {
  with_folder((ann, folder, _, _) => {
    wait(day)
    expect try_to_enroll(ann, folder, "pc", "read_write").status() == 403
    body = `{"name":"pc","access":"read_write","password":"ann password"}`
    expect ann.post("{folder}/devices", body).status() == 201
  })
}

test "an owner lists their folders, and a folder's files a page at a time" with scenarios {
  with_folder(commits: ["c=1, a=1, b/d=1"], (ann, folder, _, _) => {
    expect folder == "/folders/{ann.get("/folders").text_at("folders.0.id")}"
    first = ann.get("{folder}/files?limit=2")
    expect first.json_at("files") == "[{entry("a")},{entry("b/d")}]"
    rest = ann.get("{folder}/files?from={first.text_at("next")}")
    expect rest.json_at("files") == "[{entry("c")}]" and rest.json_at("next") == "null"
  })
}
