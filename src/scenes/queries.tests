// Query parameters that a route does and doesn't take.
import server/scenarios { Reply, anonymous, served_routes, stored_rows }
import ../samples
import ./clients { content_at, history_of, stored_paths }
import ./setup { with_folder, with_server }

// A parameter may have no name to give, as in `?=1`.
fn refuses_parameter(reply: Reply, name: Str) -> Bool {
  reply.status() == 400
    and reply.text_at("message").ends_with("isn't a query parameter of this route")
    and (name == "" or reply.text_at("field") == name)
}

// README.md gives these, and no others.
fn documented_parameters(route: Str) -> List<Text> {
  match route {
    "GET /folders/:id/files" => ["limit", "from", "version"]
    "GET /folders/:id/history" => ["limit", "from", "path"]
    else => []
  }
}

test "a query can't be mistaken for a narrower removal, restore or read" with scenarios {
  with_folder(commits: ["z=1, k=2", "k=3, new=4"], (ann, folder, _, _) => {
    expect refuses_parameter(ann.delete("{folder}?path=z"), "path")
    expect refuses_parameter(ann.delete("{folder}/history?path=z"), "path")
    restored = ann.post("{folder}/restore?path=z", `{"version":1,"exact":true}`)
    expect refuses_parameter(restored, "path")
    history = history_of(ann, folder)
    expect stored_paths(ann, folder) == ["k", "new"] and (history.version, history.oldest) == (2, 0)

    expect refuses_parameter(ann.get("{folder}/files?versoin=1"), "versoin")
    expect refuses_parameter(ann.get("{folder}/history?pth=z"), "pth")
    for known in ["{folder}/files?version=1&limit=1", "{folder}/history?path=z", "/healthz?x=1"] {
      expect ann.get(known).status() == 200
    }
  })
}

test "a device's request with a query is refused, and leaves its plan good" with scenarios {
  with_folder((_, _, laptop, _) => {
    laptop.set_files("a=1")
    plan = laptop.plan()
    expect refuses_parameter(laptop.client.post("/plans?skip=a", `{"files":[]}`), "skip")
    uploaded = laptop.client.call_with_bytes("PUT", "{content_at("", "1")}?x=1", "1")
    expect refuses_parameter(uploaded, "x")
    expect refuses_parameter(laptop.client.post("/plans/{plan.id}/commit?x=1", ""), "x")
    for step in plan.steps { expect laptop.carry_out(plan, step) }
  })
}

// This finds a new route by itself.
test "every route refuses any parameter that it doesn't take, and changes nothing" (
  drawn: Text,
  value: Text?,
  is_first: Bool,
) with scenarios {
  set_time_limit(5m)
  with_folder(commits: ["a=1", "a=2"], (ann, folder, laptop, _) => {
    laptop.write("b", "1")
    plan = laptop.plan()
    rows = stored_rows()
    for (method, pattern) in served_routes() {
      if pattern == "/healthz" { continue }
      path = pattern
        .replace("/folders/:id", folder)
        .replace(":id", plan.id)
        .replace(":device", laptop.id)
        .replace(":sha256", samples.content_of("1").sha256)
      caller = if path.starts_with("/plans") or path.starts_with("/content") {
        laptop.client
      } else {
        ann
      }

      known = documented_parameters("{method} {pattern}")
      for name in [copy drawn, "limit", "from", "version", "path", "Path"] {
        if known.has(name) { continue }
        var query = known.map(other => "{other}=1")
        stray = name.percent_encode()
          + if value is none and name != "" { "" } else { "={(value else "").percent_encode()}" }
        query.insert(if is_first { 0 } else { query.size }, stray)
        expect refuses_parameter(caller.call(method, "{path}?{query.join("&")}", ""), name)
      }
    }

    expect stored_rows() == rows
  })
}

test "a route's own parameters may be empty or escaped, and so may a whole query" with scenarios {
  with_folder(commits: ["a=1", "b=2"], (ann, folder, _, _) => {
    for query in ["?", "?&", "?from=&version=", "?from=junk", "?%76ersion=2"] {
      expect ann.get("{folder}/files{query}").body == ann.get("{folder}/files").body
    }

    expect ann.get("{folder}/history?from=&path=").body == ann.get("{folder}/history").body
    expect ann.call("HEAD", "{folder}/files?limit=1", "").status() == 200
    expect ann.get("/folders?").status() == 200 and ann.get("/nowhere?x=1").status() == 404
    expect ann.put("/folders?x=1", "").status() == 405
  })
}

test "the first stray parameter is refused before the caller is checked" with scenarios {
  with_server(() => {
    expect refuses_parameter(anonymous().get("/folders?b&a=1"), "b")
    expect anonymous().get("/folders").status() == 401
  })
}
