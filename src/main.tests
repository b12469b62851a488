// These tests run the real server on a simulated network, disk and clock.
import server/access_test { Customer }
import server/request_search
import server/scenarios { anonymous, day, kill, start, wait }
import ./clients { add_folder, log_in, sign_up, try_to_enroll }

fn with_server(scenario: fn()) { scenarios.run(main, scenario) }

test "a folder is made once for each idempotency key, even across a crash" with scenarios {
  with_server(() => {
    ann = sign_up("ann").with_header("idempotency-key", "k")
    first = add_folder(ann)
    kill()
    start([])
    expect add_folder(ann) == first
  })
}

test "a folder needs an owner and a name" with scenarios {
  with_server(() => {
    expect anonymous().post("/folders", `{"name":"Project"}`).status() == 401
    expect sign_up("ann").post("/folders", `{"name":""}`).status() == 400
  })
}

test "an owner enrolls, lists and removes devices" with scenarios {
  with_server(() => {
    ann = sign_up("ann")
    (folder, other) = (add_folder(ann), add_folder(ann))
    enrolled = try_to_enroll(ann, folder, "kiosk", "read_only")
    expect enrolled.status() == 201
    listed = ann.get("{folder}/devices")
    expect listed.text_at("devices.0.access") == "read_only"
    expect not listed.contains(enrolled.text_at("key"))

    id = enrolled.text_at("id")
    expect ann.delete("{other}/devices/{id}").status() == 404
    expect ann.delete("{folder}/devices/{id}").status() == 204
    expect ann.get("{folder}/devices").int_at("devices.size") == 0
  })
}

test "a device needs a usable name, a stated access and room in its folder" with scenarios {
  with_server(() => {
    ann = sign_up("ann")
    folder = add_folder(ann)
    expect try_to_enroll(ann, folder, "a/b", "read_write").status() == 400
    expect ann.post("{folder}/devices", `{"name":"pc"}`).status() == 400
    for _ in 0..20 {
      expect try_to_enroll(ann, folder, "pc", "read_write").status() == 201
    }

    expect try_to_enroll(ann, folder, "pc", "read_write").status() == 409
    expect try_to_enroll(sign_up("bo"), folder, "pc", "read_write").status() == 404
  })
}

test "a device's key can't act as the owner" with scenarios {
  with_server(() => {
    ann = sign_up("ann")
    folder = add_folder(ann)
    key = try_to_enroll(ann, folder, "kiosk", "read_only").text_at("key")
    kiosk = anonymous().with_header("authorization", "Bearer {key}")
    expect try_to_enroll(kiosk, folder, "pc", "read_write").status() == 401
  })
}

test "an old session needs the password to enroll a device" with scenarios {
  with_server(() => {
    ann = sign_up("ann")
    folder = add_folder(ann)
    wait(day)
    expect try_to_enroll(ann, folder, "pc", "read_write").status() == 403
    body = `{"name":"pc","access":"read_write","password":"ann password"}`
    expect ann.post("{folder}/devices", body).status() == 201
  })
}

test "an old session needs the password to delete the account" with scenarios {
  with_server(() => {
    ann = sign_up("ann")
    wait(day)
    expect ann.delete("/me").status() == 403
    expect ann.call("DELETE", "/me", `{"password":"ann password"}`).status() == 204
  })
}

fn set_up_customer(name: Str) -> Customer {
  (owner, spare) = (sign_up(name), log_in(name))
  _ = try_to_enroll(owner, add_folder(owner), "{name} laptop", "read_write")
  Customer { people: [owner], leavers: [(spare, spare.new_request("POST", "/logout", ""))] }
}

test "each route keeps owners apart" with scenarios {
  set_time_limit(5m)
  access_test.run(with_server, set_up_customer)
}

test "no sequence of requests breaks a rule" (seed: request_search.Seed) with scenarios {
  request_search.run(with_server, seed, set_up_customer)
}
