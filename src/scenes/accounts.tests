// Who may sign up, and when an owner has to send their password again.
import json
import server/scenarios { Checkpoint, Reply, anonymous, count_files_containing, day, start, wait }
import ./clients { is_forbidden, log_in, sign_up }
import ./setup { expect_no_start, with_server, with_settings }

const join_code = "correct-horse-battery"

fn try_to_join(name: Str, code: Str? = none) -> Reply {
  var body = json.object().put("name", name).put("password", "{name} password")
  if code is some(sent) { body = body.put("code", sent) }
  anonymous().post("/join", body.finish())
}

test "joining needs the code, whether or not the name is taken" with scenarios {
  with_settings(["JOIN_CODE={join_code}"], () => {
    expect is_forbidden(try_to_join("ann"), "join_code")
    expect try_to_join("ann", join_code).status() == 200
    expect is_forbidden(try_to_join("ann", "wrong-horse-battery"), "join_code")
    expect try_to_join("ann", join_code).status() == 409
    expect log_in("ann").get("/folders").status() == 200
  })
}

test "with no code, nobody can join a server that has HOSTS, but its members log in"
    with scenarios {
  with_server(() => {
    _ = sign_up("ann")
    start(["HOSTS=127.0.0.1"])
    expect is_forbidden(try_to_join("bob"), "join_code")
    expect log_in("ann").get("/folders").status() == 200
  })
}

test "with no code, nobody can join a server behind a proxy, but its members log in"
    with scenarios {
  with_server(() => {
    _ = sign_up("ann")
    start(["STET_BEHIND_PROXY=https"])
    stranger = each(anonymous(), anonymous().with_header("x-forwarded-for", "203.0.113.7"))
    expect is_forbidden(
      stranger.post("/join", "name=bob&password=bob+password", :form),
      "join_code",
    )
    expect log_in("ann").get("/folders").status() == 200

    start(["STET_BEHIND_PROXY=https", "JOIN_CODE={join_code}"])
    expect try_to_join("bob", join_code).status() == 200
  })
}

test "without a code, sign-up is open just on a loopback address with no HOSTS and no proxy"
    with scenarios {
  (host, is_loopback) =
    each(("127.0.0.1", true), ("localhost", true), ("0.0.0.0", false), ("::", false))
  has_hosts = each(false, true)
  proxy = each("", "none", "http", "https", "https,2", "https,1,public")
  with_settings(
    [
      "HOST={host}",
      if has_hosts { "HOSTS=127.0.0.1" } else { "HOSTS=" },
      "STET_BEHIND_PROXY={proxy}",
      "JOIN_CODE=",
    ],
    () => {
      reply = try_to_join("ann", each<Str?>(none, "", join_code))
      if is_loopback and not has_hosts and proxy is "" | "none" {
        expect reply.status() == 200
      } else {
        expect is_forbidden(reply, "join_code")
      }
    },
  )
}

test "nothing but the very code makes an account, and no reply, log or file shows it"
    with scenarios {
  with_settings(["JOIN_CODE={join_code}", "HOST={each("127.0.0.1", "0.0.0.0")}"], () => {
    near = ["", "{join_code} ", "{join_code}\u{0}", join_code[1..], join_code.upper_ascii()]
    for code in near.map(text => json.quote(text)) + ["null", "7", "[{json.quote(join_code)}]"] {
      refused =
        anonymous().post("/join", `{"name":"ann","password":"ann password","code":` + code + "}")
      expect is_forbidden(refused, "join_code") and not refused.contains(join_code)
    }

    for body in ["", "\{", "[]"] {
      expect is_forbidden(anonymous().post("/join", body), "join_code")
    }

    expect anonymous().post("/login", "name=ann&password=ann+password", :form).status() == 401

    joined = anonymous().post("/join", "name=ann&password=ann+password&code={join_code}", :form)
    expect joined.status() == 200 and not joined.contains(join_code)
    expect not Checkpoint {}.was_logged(join_code) and count_files_containing(join_code) == 0
  })
}

test "the server doesn't start with a code of under 16 characters" with scenarios {
  expect_no_start("JOIN_CODE", each("short", "x".repeat(15), "é".repeat(15)))
}

test "a code of 16 characters is enough" with scenarios {
  code = each("x", "é").repeat(16)
  with_settings(["JOIN_CODE={code}"], () => { expect try_to_join("ann", code).status() == 200 })
}

test "an old session needs the password to delete the account" with scenarios {
  with_server(() => {
    ann = sign_up("ann")
    wait(day)
    expect ann.delete("/me").status() == 403
    expect ann.call("DELETE", "/me", `{"password":"ann password"}`).status() == 204
  })
}
