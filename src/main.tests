// These tests run the real server on a simulated network, disk and clock.
import server/access_test { Customer }
import server/request_search
import server/scenarios { anonymous, day, kill, start, wait }
import ./clients { add_folder, log_in, sign_up }

fn with_server(scenario: fn()) { scenarios.run(main, scenario) }

test "a folder is made once for each idempotency key, even across a crash" with scenarios {
  with_server(() => {
    ann = sign_up("ann").with_header("idempotency-key", "k")
    first = add_folder(ann)
    kill()
    start([])
    expect add_folder(ann) == first
  })
}

test "a folder needs an owner and a name" with scenarios {
  with_server(() => {
    expect anonymous().post("/folders", `{"name":"Project"}`).status() == 401
    expect sign_up("ann").post("/folders", `{"name":""}`).status() == 400
  })
}

test "an old session needs the password to delete the account" with scenarios {
  with_server(() => {
    ann = sign_up("ann")
    wait(day)
    expect ann.delete("/me").status() == 403
    expect ann.call("DELETE", "/me", `{"password":"ann password"}`).status() == 204
  })
}

fn set_up_customer(name: Str) -> Customer {
  (owner, spare) = (sign_up(name), log_in(name))
  Customer { people: [owner], leavers: [(spare, spare.new_request("POST", "/logout", ""))] }
}

test "each route keeps owners apart" with scenarios {
  set_time_limit(5m)
  access_test.run(with_server, set_up_customer)
}

test "no sequence of requests breaks a rule" (seed: request_search.Seed) with scenarios {
  request_search.run(with_server, seed, set_up_customer)
}
