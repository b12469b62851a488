// The tests of all routes at once, which find a new route by themselves. The server's other tests
// are in scenes/, by subject.
import server/access_test { Customer }
import server/request_search
import server/scenarios { anonymous }
import server/two_worlds
import ./scenes/clients { add_folder, content_at, log_in, restore, sign_up }
import ./scenes/fake_devices { enroll }
import ./scenes/setup { with_server }

fn set_up_customer(name: Str) -> Customer {
  (owner, spare) = (sign_up(name), log_in(name))
  folder = add_folder(owner)
  var laptop = enroll(owner, folder, "{name} laptop")
  var kiosk = enroll(owner, folder, "{name} kiosk", "read_only")
  var stolen = enroll(owner, folder, "{name} phone")
  laptop.set_files("{name}.txt=by {name}")
  _ = laptop.sync()
  _ = restore(owner, folder, 0, exact: true)
  _ = owner.get(content_at(folder, "by {name}"))
  _ = restore(owner, folder, 1, "{name}.txt")
  _ = kiosk.sync()
  _ = stolen.plan()

  // This plan is left open, so that its upload can be sent again.
  var desktop = enroll(owner, folder, "{name} desktop")
  desktop.set_files("draft=draft by {name}")
  _ = desktop.plan()
  _ = desktop.upload("draft by {name}", "draft by {name}")
  Customer {
    people: [owner, laptop.client, desktop.client, kiosk.client],
    refused: [(kiosk.client, "PUT /content/*")],
    leavers: [
      (spare, spare.new_request("POST", "/logout", "")),
      (stolen.client, owner.new_request("DELETE", "{folder}/devices/{stolen.id}", "")),
    ],
  }
}

test "each route keeps owners apart" with scenarios {
  set_time_limit(5m)
  access_test.run(with_server, set_up_customer)
}

test "no sequence of requests breaks a rule" (seed: request_search.Seed) with scenarios {
  set_time_limit(5m)
  request_search.run(with_server, seed, set_up_customer)
}

test "nobody else can tell that Ann has a file" with scenarios {
  set_time_limit(5m)
  two_worlds.run(with_server, worlds => {
    (ann, bo) = (sign_up("ann"), set_up_customer("bo"))
    var laptop = enroll(ann, add_folder(ann), "laptop")
    laptop.set_files("secret=by bo")
    plan = laptop.plan()
    _ = worlds.secretly(owner: laptop.client, outsiders: bo.people + [anonymous()], () => {
      _ = laptop.upload("by bo", "by bo")
      laptop.commit(plan)
    })
  })
}

test "guessing a checksum doesn't show whether Ann has uploaded or stored it" with scenarios {
  set_time_limit(5m)
  is_committed = each(false, true)
  two_worlds.run(with_server, worlds => {
    (ann, bo) = (sign_up("ann"), sign_up("bo"))
    var laptop = enroll(ann, add_folder(ann), "laptop"), prober = enroll(bo, add_folder(bo), "pc")

    // A server's first upload is slower, whatever it holds, and that would show in later ids'
    // times.
    prober.set_files("own=1")
    _ = prober.sync()

    laptop.set_files("a=secret")
    plan = laptop.plan()
    _ = worlds.secretly(owner: laptop.client, outsiders: [bo, prober.client], () => {
      uploaded = laptop.upload("secret", "secret")
      if is_committed { laptop.commit(plan) } else { uploaded }
    })

    _ = laptop.submit()
    prober.set_files("guess=secret")
    _ = prober.download("secret")
    _ = prober.commit(prober.plan())
    _ = prober.upload("secret", "secret")
  })
}

test "nobody else can tell that Ann has a folder" with scenarios {
  set_time_limit(5m)
  two_worlds.run(with_server, worlds => {
    (ann, bo) = (sign_up("ann"), set_up_customer("bo"))
    _ = worlds.secretly(owner: ann, outsiders: bo.people + [anonymous()], () => {
      ann.post("/folders", `{"name":"Secret"}`)
    })
  })
}
