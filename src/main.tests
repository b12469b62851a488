// These tests run the real server on a simulated network, disk and clock.
import json
import runtime
import tasks
import server/access_test { Customer }
import server/request_search
import server/scenarios {
  Checkpoint, Reply, TestClient, anonymous, becomes_true, count_files_containing, day, kill,
  move_clock, run_command, served_routes, set_disk_fault, start, stored_rows, wait,
}
import server/two_worlds
import ./clients {
  add_folder, files_at, history_of, is_forbidden, is_missing, log_in, restore, sign_up,
  try_to_enroll,
}
import ./fake_devices { FakeDevice, Plan, enroll }
import ./histories { Action, Server, Who }
import ./history_model
import ./listings { Content, Entry, Listing }
import ./quota_model
import ./samples
import ./steps { Step }

fn with_server(scenario: fn()) { with_settings([], scenario) }

fn with_settings(settings: [Str], scenario: fn()) {
  scenarios.run(main, settings: settings, scenario)
}

// Runs a scene with Ann, her folder's address, and a laptop and a desktop that can write to it. The
// laptop has committed each of `commits` in turn, and the desktop has received them.
fn with_folder(
  settings: [Str] = [],
  commits: [Str] = [],
  scenario: fn(TestClient, Str, edit FakeDevice, edit FakeDevice),
) {
  with_settings(settings, () => {
    ann = sign_up("ann")
    folder = add_folder(ann)
    var laptop = enroll(ann, folder, "laptop"), desktop = enroll(ann, folder, "desktop")
    for files in commits {
      commit_files(edit laptop, files)
      _ = desktop.sync()
      expect desktop.has_just(files)
    }

    scenario(ann, folder, edit laptop, edit desktop)
  })
}

fn commit_files(edit device: FakeDevice, files: Str) {
  device.set_files(files)
  expect device.sync().contains("commit")
}

const join_code = "correct-horse-battery"

fn try_to_join(name: Str, code: Str? = none) -> Reply {
  var body = json.object().put("name", name).put("password", "{name} password")
  if code is some(sent) { body = body.put("code", sent) }
  anonymous().post("/join", body.finish())
}

test "joining needs the code, whether or not the name is taken" with scenarios {
  with_settings(["JOIN_CODE={join_code}"], () => {
    expect is_forbidden(try_to_join("ann"), "join_code")
    expect try_to_join("ann", join_code).status() == 200
    expect is_forbidden(try_to_join("ann", "wrong-horse-battery"), "join_code")
    expect try_to_join("ann", join_code).status() == 409
    expect log_in("ann").get("/folders").status() == 200
  })
}

test "with no code, nobody can join a server that has HOSTS, but its members log in"
    with scenarios {
  with_server(() => {
    _ = sign_up("ann")
    start(["HOSTS=127.0.0.1"])
    expect is_forbidden(try_to_join("bob"), "join_code")
    expect log_in("ann").get("/folders").status() == 200
  })
}

test "with no code, nobody can join a server behind a proxy, but its members log in"
    with scenarios {
  with_server(() => {
    _ = sign_up("ann")
    start(["STET_BEHIND_PROXY=https"])
    stranger = each(anonymous(), anonymous().with_header("x-forwarded-for", "203.0.113.7"))
    expect is_forbidden(
      stranger.post("/join", "name=bob&password=bob+password", :form),
      "join_code",
    )
    expect log_in("ann").get("/folders").status() == 200

    start(["STET_BEHIND_PROXY=https", "JOIN_CODE={join_code}"])
    expect try_to_join("bob", join_code).status() == 200
  })
}

test "without a code, sign-up is open just on a loopback address with no HOSTS and no proxy"
    with scenarios {
  (host, is_loopback) =
    each(("127.0.0.1", true), ("localhost", true), ("0.0.0.0", false), ("::", false))
  has_hosts = each(false, true)
  proxy = each("", "none", "http", "https", "https,2", "https,1,public")
  with_settings(
    [
      "HOST={host}",
      if has_hosts { "HOSTS=127.0.0.1" } else { "HOSTS=" },
      "STET_BEHIND_PROXY={proxy}",
      "JOIN_CODE=",
    ],
    () => {
      reply = try_to_join("ann", each<Str?>(none, "", join_code))
      if is_loopback and not has_hosts and proxy is "" | "none" {
        expect reply.status() == 200
      } else {
        expect is_forbidden(reply, "join_code")
      }
    },
  )
}

test "nothing but the very code makes an account, and no reply, log or file shows it"
    with scenarios {
  with_settings(["JOIN_CODE={join_code}", "HOST={each("127.0.0.1", "0.0.0.0")}"], () => {
    near = ["", "{join_code} ", "{join_code}\u{0}", join_code[1..], join_code.upper_ascii()]
    for code in near.map(text => json.quote(text)) + ["null", "7", "[{json.quote(join_code)}]"] {
      refused =
        anonymous().post("/join", `{"name":"ann","password":"ann password","code":` + code + "}")
      expect is_forbidden(refused, "join_code") and not refused.contains(join_code)
    }

    for body in ["", "\{", "[]"] {
      expect is_forbidden(anonymous().post("/join", body), "join_code")
    }

    expect anonymous().post("/login", "name=ann&password=ann+password", :form).status() == 401

    joined = anonymous().post("/join", "name=ann&password=ann+password&code={join_code}", :form)
    expect joined.status() == 200 and not joined.contains(join_code)
    expect not Checkpoint {}.was_logged(join_code) and count_files_containing(join_code) == 0
  })
}

// Expects the server to name this setting, and to stop before it has touched its data.
fn expect_no_start(name: Str, value: Str) {
  scenarios.run(main, autostart: false, () => {
    ended = run_command("PORT=8090 DATA=data {name}='{value}'")
    expect ended.exit_code == 2 and ended.stderr.contains(name)
    expect count_files_containing("") == 0
    if name == "JOIN_CODE" { expect not ended.stderr.contains(value) }
  })
}

test "the server doesn't start with a code of under 16 characters" with scenarios {
  expect_no_start("JOIN_CODE", each("short", "x".repeat(15), "é".repeat(15)))
}

test "a code of 16 characters is enough" with scenarios {
  code = each("x", "é").repeat(16)
  with_settings(["JOIN_CODE={code}"], () => { expect try_to_join("ann", code).status() == 200 })
}

test "a folder is made once for each idempotency key, even across a crash" with scenarios {
  with_server(() => {
    ann = sign_up("ann").with_header("idempotency-key", "k")
    first = add_folder(ann)
    kill()
    start([])
    expect add_folder(ann) == first
  })
}

test "a folder needs an owner and a name" with scenarios {
  with_server(() => {
    expect anonymous().post("/folders", `{"name":"Project"}`).status() == 401
    expect sign_up("ann").post("/folders", `{"name":""}`).status() == 400
  })
}

test "an owner enrolls, lists and removes devices" with scenarios {
  with_server(() => {
    ann = sign_up("ann")
    (folder, other) = (add_folder(ann), add_folder(ann))
    enrolled = try_to_enroll(ann, folder, "kiosk", "read_only")
    expect enrolled.status() == 201
    listed = ann.get("{folder}/devices")
    expect listed.text_at("devices.0.access") == "read_only"
    expect not listed.contains(enrolled.text_at("key"))

    id = enrolled.text_at("id")
    expect ann.delete("{other}/devices/{id}").status() == 404
    expect ann.delete("{folder}/devices/{id}").status() == 204
    expect ann.get("{folder}/devices").int_at("devices.size") == 0
  })
}

test "a device needs a usable name, a stated access and room in its folder" with scenarios {
  with_server(() => {
    ann = sign_up("ann")
    folder = add_folder(ann)
    expect try_to_enroll(ann, folder, "a/b", "read_write").status() == 400
    expect ann.post("{folder}/devices", `{"name":"pc"}`).status() == 400
    for _ in 0..20 {
      expect try_to_enroll(ann, folder, "pc", "read_write").status() == 201
    }

    expect try_to_enroll(ann, folder, "pc", "read_write").status() == 409
    expect try_to_enroll(sign_up("bo"), folder, "pc", "read_write").status() == 404
  })
}

test "a device's key can't act as the owner" with scenarios {
  with_folder((ann, folder, _, _) => {
    key = try_to_enroll(ann, folder, "kiosk", "read_only").text_at("key")
    kiosk = anonymous().with_header("authorization", "Bearer {key}")
    expect try_to_enroll(kiosk, folder, "pc", "read_write").status() == 401
  })
}

test "an old session needs the password to enroll a device" with scenarios {
  with_folder((ann, folder, _, _) => {
    wait(day)
    expect try_to_enroll(ann, folder, "pc", "read_write").status() == 403
    body = `{"name":"pc","access":"read_write","password":"ann password"}`
    expect ann.post("{folder}/devices", body).status() == 201
  })
}

test "an old session needs the password to delete the account" with scenarios {
  with_server(() => {
    ann = sign_up("ann")
    wait(day)
    expect ann.delete("/me").status() == 403
    expect ann.call("DELETE", "/me", `{"password":"ann password"}`).status() == 204
  })
}

test "a device submits its listing, and gets steps" with scenarios {
  with_folder((_, _, laptop, desktop) => {
    laptop.set_files("a.txt=one")
    upload = json.object()
      .put("action", "upload")
      .put("from", "a.txt")
      .put("to", "a.txt")
      .put("size", 3)
      .put("sha256", "7692c3ad3540bb803c020b3aee66cd8887123234ea0c6e7143c0add73ff431ed")
      .put("needs_bytes", true)
    expect laptop.submit().json_at("steps") == "[{upload.finish()},{`{"action":"commit"}`}]"
    expect desktop.plan().steps == []
  })
}

fn entry(path: Str, size: Int = 1, sha256: Str = samples.content_of("1").sha256) -> Text {
  json.object().put("path", path).put("size", size).put("sha256", sha256).finish()
}

fn submit_entries(device: FakeDevice, entries: [Text]) -> Reply {
  device.client.post("/plans", `{"files":[` + entries.join(",") + "]}")
}

test "a listing that no folder could have is refused" with scenarios {
  with_folder((_, _, laptop, _) => {
    for bad in [entry("../a"), entry("a", -1), entry("a", (4 << 30) + 1), entry("a", 1, "abc")] {
      expect submit_entries(laptop, [bad]).status() == 400
    }

    expect submit_entries(laptop, [entry("a"), entry("a/b")]).text_at("error") == "paths_clash"
    expect laptop.client.post("/plans", each("\{}", `{"files":null}`)).status() == 400
  })
}

test "only an enrolled device gets a plan" with scenarios {
  with_folder((ann, folder, laptop, _) => {
    expect ann.post("/plans", `{"files":[]}`).status() == 401
    expect laptop.submit().status() == 201
    expect ann.delete("{folder}/devices/{laptop.id}").status() == 204
    expect laptop.submit().status() == 401
  })
}

test "an upload has to be in the plan, and be what was listed" with scenarios {
  with_folder((_, _, laptop, desktop) => {
    laptop.set_files("a=one, empty=")
    expect laptop.upload("one", "one").text_at("error") == "not_wanted"
    _ = laptop.plan()
    expect desktop.upload("one", "one").text_at("error") == "not_wanted"
    for wrong in ["two", "on", "one more"] { expect laptop.upload("one", wrong).status() == 422 }
    for text in ["one", "one", ""] { expect laptop.upload(text, text).status() == 204 }
  })
}

fn is_wrong_content(reply: Reply) -> Bool {
  reply.status() == 422 and reply.text_at("error") == "wrong_content"
}

test "a file that grew during a sync is the wrong content, and its plan stays good" with scenarios {
  with_folder((_, _, laptop, _) => {
    laptop.set_files("a=abc")
    plan = laptop.plan()
    for grown in ["abcd", "abc".repeat(100_000)] {
      expect is_wrong_content(laptop.upload("abc", grown))
      expect is_wrong_content(laptop.upload_in_chunks("abc", grown, 65_536))
    }

    refused = laptop.commit(plan)
    expect refused.status() == 409 and refused.text_at("error") == "upload_missing"
    for step in plan.steps { expect laptop.carry_out(plan, step) }
  })
}

test "any bytes but the listed ones are the wrong content, and nothing is kept of them" (
  listed: Text,
  kept: u8,
  added: Text,
  chunk_size: u8?,
  was_sent: Bool,
) with scenarios {
  set_time_limit(5m)
  sent = "{listed.first_bytes(kept)}{added}"
  with_folder((_, _, laptop, desktop) => {
    laptop.write("a", listed)
    plan = laptop.plan()
    if was_sent { expect laptop.upload(listed, listed).status() == 204 }

    before = (stored_rows("uploads"), stored_rows("kit_files"))
    reply = match chunk_size {
      some(size) => laptop.upload_in_chunks(listed, sent, 1 + Int(size))
      none => laptop.upload(listed, sent)
    }

    if sent == listed {
      expect reply.status() == 204
    } else {
      expect is_wrong_content(reply)
        and (stored_rows("uploads"), stored_rows("kit_files")) == before
    }

    if not was_sent { expect laptop.upload(listed, listed).status() == 204 }
    expect laptop.commit(plan).status() == 204
    _ = desktop.sync()
    expect desktop.disk == laptop.disk
  })
}

test "an upload that's too long leaves nothing on the disk, and is told so even over the quota"
    with scenarios {
  with_folder(["OWNER_BYTES=1000"], ["big={big}"], (_, _, laptop, _) => {
    listed = "l".repeat(each(50, 500, 5000))
    laptop.write("a", listed)
    _ = laptop.plan()
    expect is_wrong_content(laptop.upload(listed, "{listed}l"))
    if listed.size <= 2000 {
      expect is_wrong_content(laptop.upload_in_chunks(listed, "{listed}l", 10))
    }

    expect becomes_true(1m, () => count_files_containing("l".repeat(10)) == 0)
  })
}

test "uploaded bytes are kept for the next plan, as long as it needs them" with scenarios {
  with_folder((_, _, laptop, _) => {
    laptop.set_files("a=one, b=two")
    _ = laptop.plan()
    expect laptop.upload("one", "one").status() == 204
    expect laptop.plan().summary() == "upload a without bytes, upload b, commit"

    laptop.set_files("b=two")
    _ = laptop.plan()
    laptop.set_files("a=one")
    expect laptop.plan().summary() == "upload a, commit"
  })
}

test "nothing is stored until the commit, which needs all of the bytes" with scenarios {
  with_folder((_, _, laptop, desktop) => {
    laptop.set_files("a=one, b=two")
    plan = laptop.plan()
    expect laptop.upload("one", "one").status() == 204
    expect laptop.commit(plan).text_at("error") == "upload_missing"
    expect desktop.plan().steps == []

    expect laptop.upload("two", "two").status() == 204
    expect desktop.commit(plan).status() == 404
    for _ in 0..2 { expect laptop.commit(plan).status() == 204 }
    expect desktop.plan().summary() == "download a, download b, finish"
    expect laptop.plan().steps == []
  })
}

test "stored bytes needn't be sent again for a rename, a swap or a copy" with scenarios {
  with_folder(commits: ["a=1, b=2, c=3"], (_, _, laptop, _) => {
    laptop.set_files("a=2, b=1, d=3, e=3")
    expect laptop.sync()
      == "rename_stored c > d, upload a without bytes, upload b without bytes, "
        + "upload e without bytes, commit"
    expect laptop.sync() == ""
  })
}

test "a stored checksum with another size isn't taken for the stored file" with scenarios {
  with_folder((_, _, laptop, desktop) => {
    laptop.set_files("a=1")
    _ = laptop.sync()
    id = submit_entries(desktop, [entry("b", size: 2)]).text_at("id")
    expect desktop.client.post("/plans/{id}/commit", "").text_at("error") == "upload_missing"
  })
}

test "a plan that has been replaced can't be committed" with scenarios {
  with_folder(commits: ["a=1"], (_, _, laptop, _) => {
    laptop.set_files("")
    deleting = laptop.plan()
    laptop.set_files("a=1")
    expect laptop.plan().steps == []
    expect laptop.commit(deleting).status() == 404
  })
}

test "of two devices that commit at once, one is told to plan again" with scenarios {
  with_folder((_, _, laptop, desktop) => {
    laptop.set_files("a=1")
    desktop.set_files("a=2")
    racers = [(copy laptop, laptop.plan()), (copy desktop, desktop.plan())]
    expect laptop.upload("1", "1").status() == 204 and desktop.upload("2", "2").status() == 204
    replies = simulate(only: [], () => tasks.map_index(2, i => racers[i].0.commit(racers[i].1)))
    expect replies.map(reply => reply.status()).sorted() == [204, 409]

    loser = if replies[0].status() == 409 { laptop } else { desktop }
    conflict = "a (conflict from {loser.client.name})"
    expect loser.plan().summary()
      == "upload a > {conflict} without bytes, commit, "
        + "conflict_copy a > {conflict}, download a, finish"
  })
}

// Syncs the devices in this order, and then expects them both to have just these files.
fn expect_after_syncs(edit first: FakeDevice, edit second: FakeDevice, files: Str) {
  _ = first.sync()
  _ = second.sync()
  _ = first.sync()
  expect first.has_just(files) and second.has_just(files)
  expect first.sync() == "" and second.sync() == ""
}

test "files reach the other device, and an edit comes back" with scenarios {
  with_folder(commits: ["a=one, docs/b=two, empty="], (_, _, laptop, desktop) => {
    kill()
    start([])
    desktop.set_files("a=three, papers/b=two")
    _ = desktop.sync()
    expect laptop.sync() == "delete empty, rename docs/b > papers/b, download a, finish"
    expect_after_syncs(edit laptop, edit desktop, "a=three, papers/b=two")
  })
}

test "two offline edits of one file both reach both devices" with scenarios {
  with_folder(commits: ["a.txt=1"], (_, _, laptop, desktop) => {
    laptop.set_files("a.txt=2")
    desktop.set_files("a.txt=3")
    expect_after_syncs(edit laptop, edit desktop, "a.txt=2, a (conflict from desktop).txt=3")
  })
}

test "an edit outlives the deletion of its folder, whichever syncs first" with scenarios {
  with_folder(commits: ["d/a=1, d/b=2"], (_, _, laptop, desktop) => {
    (edited, deleted) = each(("d/a=3, d/b=2", ""), ("", "d/a=3, d/b=2"))
    laptop.set_files(edited)
    desktop.set_files(deleted)
    expect_after_syncs(edit laptop, edit desktop, "d/a=3")
  })
}

test "a plan is finished only after its commit" with scenarios {
  with_folder(commits: ["a=1"], (_, _, laptop, desktop) => {
    laptop.set_files("a=1, b=2")
    _ = laptop.sync()
    desktop.set_files("")
    plan = desktop.plan()
    expect desktop.finish(plan).text_at("error") == "not_committed"
    for step in plan.steps { expect desktop.carry_out(plan, step) }
    expect desktop.finish(plan).status() == 204
    expect_after_syncs(edit laptop, edit desktop, "b=2")
  })
}

test "a read-only device receives changes, and makes none" with scenarios {
  with_folder(commits: ["a=1, b=2"], (ann, folder, laptop, _) => {
    var kiosk = enroll(ann, folder, "kiosk", "read_only")
    _ = kiosk.sync()
    expect kiosk.has_just("a=1, b=2")

    kiosk.set_files("a=3, c=4")
    plan = kiosk.plan()
    expect kiosk.upload("3", "3").status() == 403 and kiosk.commit(plan).status() == 403
    _ = kiosk.sync()
    expect kiosk.sync() == "" and laptop.sync() == ""

    laptop.set_files("a=5")
    _ = laptop.sync()
    _ = kiosk.sync()
    expect kiosk.has_just("a=5, a (conflict from kiosk)=3, c=4")
  })
}

test "content can only be had from a folder that has it now" with scenarios {
  with_folder(commits: ["a=secret"], (ann, _, laptop, _) => {
    var elsewhere = enroll(ann, add_folder(ann), "pc")
    address = content_at("", "secret")
    expect laptop.client.get(address).body == "secret"
    expect elsewhere.client.get(address).status() == 404
    elsewhere.set_files("a=secret")
    expect elsewhere.plan().summary() == "upload a, commit"

    laptop.set_files("")
    _ = laptop.sync()
    expect laptop.client.get(address).status() == 404
  })
}

test "a sync that's cut off after any step goes on from there" with scenarios {
  with_folder(commits: ["a=1, b=2, c=3"], (_, _, laptop, desktop) => {
    laptop.set_files("a=4, d=2")
    _ = laptop.sync()
    desktop.set_files("a=5, b=2, c=3")
    plan = desktop.plan()
    expect plan.steps.size == 7
    for step in plan.steps[..each(0..7)] { expect desktop.carry_out(plan, step) }
    expect_after_syncs(edit desktop, edit laptop, "a=4, a (conflict from desktop)=5, d=2")
  })
}

test "a download isn't taken for an edit, even if its plan was never finished" with scenarios {
  with_folder(commits: ["a=1"], (_, _, laptop, desktop) => {
    laptop.set_files("a=2")
    _ = laptop.sync()
    plan = desktop.plan()
    expect desktop.carry_out(plan, plan.steps[0])
    laptop.set_files("a=3")
    expect_after_syncs(edit laptop, edit desktop, "a=3")
  })
}

test "a return to earlier content isn't lost to an edit made after a cut-off sync" with scenarios {
  with_folder(commits: ["a=1"], (_, _, laptop, desktop) => {
    laptop.set_files(each("a=2", "", "b=1"))
    _ = laptop.sync()
    plan = desktop.plan()
    expect desktop.carry_out(plan, plan.steps[0])
    desktop.write("a", "3")
    laptop.set_files("a=1")
    expect_after_syncs(edit laptop, edit desktop, "a=1, a (conflict from desktop)=3")
  })
}

test "after a cut-off sync, an old version under a new name isn't taken for a rename"
    with scenarios {
  with_folder(commits: ["a=1"], (_, _, laptop, desktop) => {
    laptop.set_files("a=2")
    _ = laptop.sync()
    plan = desktop.plan()
    expect desktop.carry_out(plan, plan.steps[0])
    desktop.write("a", "3")
    laptop.set_files("old=1")
    expect_after_syncs(edit laptop, edit desktop, "a=3, old=1")
  })
}

// The desktop is about to sync a conflict, a deletion and a new file, in the way that's passed in.
fn expect_recovery(troubled_sync: fn(edit FakeDevice)) {
  with_folder(commits: ["a=1, b=2"], (_, _, laptop, desktop) => {
    laptop.set_files("a=3, b=2")
    _ = laptop.sync()
    desktop.set_files("a=4, c=5")
    troubled_sync(edit desktop)
    expect_after_syncs(edit desktop, edit laptop, "a=3, a (conflict from desktop)=4, c=5")
  })
}

// This runs many times, with a crash, a power loss, a full disk or a failed sync at each write.
test "whatever fails during a sync, the next one makes a single conflict copy" with scenarios {
  set_time_limit(5m)
  expect_recovery(desktop => simulate(() => desktop.try_to_sync()))
}

test "a listing gets its plan even if a failed finish is still being saved" with scenarios {
  expect_recovery(desktop => {
    plan = desktop.plan()
    for step in plan.steps[..plan.steps.size - 1] { expect desktop.carry_out(plan, step) }
    set_disk_fault(:slow(2s))
    impatient = FakeDevice { ..desktop, client: desktop.client.with_timeout(100ms) }
    expect impatient.finish(plan).end is not :status(_)
    set_disk_fault(:ok)
  })
}

test "two listings from one device at once leave it with one working plan" with scenarios {
  with_folder(commits: ["a=1"], (_, _, laptop, desktop) => {
    laptop.set_files("a=2")
    twin = copy laptop
    statuses = simulate(only: [], () => tasks.map_index(2, _ => twin.submit().status()))
    expect statuses == [201, 201]
    expect_after_syncs(edit laptop, edit desktop, "a=2")
  })
}

// Empty files, which take up paths and no bytes.
fn named(names: Str) -> Text { names.words().map(name => "{name}=").join(", ") }

// Expects the device's listing to be refused, with the total that the shares have now.
fn expect_too_many_paths(device: FakeDevice, total: Int) {
  refused = device.submit()
  expect is_forbidden(refused, "too_many_paths")
  expect refused.text_at("message").contains("total {total} ")
  expect refused.text_at("message").contains("limit is 10.")
}

test "a device is refused if its owner's shares are used up, until one is freed" with scenarios {
  with_folder(["OWNER_PATHS=10"], [named("a b c d")], (ann, folder, _, desktop) => {
    third = enroll(ann, folder, "tablet", each("read_write", "read_only"))
    expect_too_many_paths(third, total: 8)
    kill()
    start([])
    expect_too_many_paths(third, total: 8)

    bo = sign_up("bo")
    var other = enroll(bo, add_folder(bo), "pc")
    other.set_files(named("a b c d e f g h i j"))
    _ = other.sync()

    expect ann.delete("{folder}/devices/{desktop.id}").status() == 204
    expect third.submit().status() == 201
  })
}

test "an owner who's at the limit on paths can make room by deleting" with scenarios {
  with_folder(["OWNER_PATHS=10"], [named("a b c d e")], (ann, _, laptop, _) => {
    var probe = enroll(ann, add_folder(ann), "probe")
    probe.set_files(named("x y"))

    laptop.set_files(named("a b c d e f"))
    expect_too_many_paths(laptop, total: 10)
    laptop.set_files(named("a b c"))
    _ = laptop.sync()
    expect_too_many_paths(probe, total: 10)
    laptop.set_files(named("a b c f"))
    _ = laptop.sync()
    expect_too_many_paths(probe, total: 9)
  })
}

test "a conflict copy counts toward a share before it's made" with scenarios {
  with_folder(["OWNER_PATHS=10"], [named("a b c d")], (ann, _, laptop, desktop) => {
    var probe = enroll(ann, add_folder(ann), "probe")
    probe.set_files(named("x y"))

    laptop.write("a", "1")
    desktop.write("a", "2")
    _ = laptop.sync()
    plan = desktop.plan()
    expect_too_many_paths(probe, total: 9)
    for step in plan.steps { expect desktop.carry_out(plan, step) }
    expect desktop.sync() == ""
    expect laptop.sync() == "download a (conflict from desktop), finish"
    expect_too_many_paths(probe, total: 10)
  })
}

test "the server doesn't start unless its limits are positive whole numbers" with scenarios {
  expect_no_start(
    each("OWNER_PATHS", "OWNER_BYTES", "HISTORY_PATHS", "HISTORY_BYTES"),
    each("0", "-1", "1.5", "many"),
  )
}

test "a listing that's refused leaves the device's plan and uploads as they were" with scenarios {
  with_folder(["OWNER_PATHS=10"], (_, _, laptop, _) => {
    laptop.set_files("a=1")
    plan = laptop.plan()
    expect laptop.upload("1", "1").status() == 204

    // A path counts once for each 200 bytes, so these count six times and four times.
    (longest, long) =
      (List.filled(5, "é".repeat(100)).join("/"), List.filled(3, "x".repeat(200)).join("/"))
    laptop.set_files(named("b {longest} {long}"))
    expect_too_many_paths(laptop, total: 1)
    expect laptop.commit(plan).status() == 204
    laptop.set_files("a=1, {longest}=, {long[..600]}=")
    _ = laptop.sync()
  })
}

test "of two devices that list at once, only one gets the last of the room" with scenarios {
  with_folder(["OWNER_PATHS=10"], (ann, _, laptop, _) => {
    var racers = [copy laptop, enroll(ann, add_folder(ann), "pc")]
    for edit racer in racers { racer.set_files(named("a b c d e f")) }
    statuses = simulate(only: [], () => tasks.map_index(2, i => racers[i].submit().status()))
    expect statuses.sorted() == [201, 403]
  })
}

const big = "b".repeat(900)
const small = "s".repeat(200)

fn stored_paths(owner: TestClient, folder: Str) -> List<Text> {
  page = owner.get("{folder}/files")
  List.filled_by(page.int_at("files.size"), i => page.text_at("files.{i}.path"))
}

test "a nearly full owner can add a small file by deleting a large one" with scenarios {
  with_folder(["OWNER_BYTES=1000"], ["big={big}"], (ann, folder, laptop, _) => {
    laptop.write("small", small)
    _ = laptop.plan()
    expect is_forbidden(laptop.upload(small, small), "over_quota")

    laptop.set_files("small={small}")
    expect laptop.sync() == "delete_stored big, upload small, commit"
    expect stored_paths(ann, folder) == ["small"]
  })
}

test "bytes that were uploaded for a deletion can't be committed without it" with scenarios {
  with_folder(["OWNER_BYTES=1000"], ["big={big}"], (ann, folder, laptop, _) => {
    laptop.set_files("small={small}")
    _ = laptop.plan()
    expect laptop.upload(small, small).status() == 204

    laptop.write("big", big)
    expect is_forbidden(laptop.commit(laptop.plan()), "over_quota")
    expect stored_paths(ann, folder) == ["big"]
  })
}

test "of two folders that commit at once, only one gets the last of the room" with scenarios {
  with_folder(["OWNER_BYTES=1000"], ["big={big}"], (ann, _, laptop, _) => {
    var racers = [enroll(ann, add_folder(ann), "pc"), enroll(ann, add_folder(ann), "pc")]
    for edit racer in racers { racer.write("a", small) }
    start(["OWNER_BYTES=1300"])
    plans = racers.map(racer => racer.plan())
    for racer in racers { expect racer.upload(small, small).status() == 204 }

    start(["OWNER_BYTES=1299"])
    statuses =
      simulate(only: [], () => tasks.map_index(2, i => racers[i].commit(plans[i]).status()))
    expect statuses.sorted() == [204, 403] and laptop.sync() == ""
  })
}

test "of two uploads that arrive at once, only one gets the last of the room" with scenarios {
  with_folder(["OWNER_BYTES=1000"], ["big={big}"], (_, _, laptop, _) => {
    texts = ["1".repeat(100), "2".repeat(100)]
    for i, text in texts { laptop.write("{i}", text) }
    _ = laptop.plan()
    twin = copy laptop
    statuses =
      simulate(only: [], () => tasks.map_index(2, i => twin.upload(texts[i], texts[i]).status()))
    expect statuses.sorted() == [204, 403]
  })
}

test "no upload takes an owner past twice a quota that has been lowered" with scenarios {
  with_folder(["OWNER_BYTES=1000"], ["big={big}"], (ann, folder, laptop, _) => {
    laptop.set_files("small={small}")
    start(["OWNER_BYTES=549"])
    _ = laptop.plan()
    expect is_forbidden(laptop.upload(small, small), "over_quota")
    start(["OWNER_BYTES={each(550, Int.max_value())}"])
    _ = laptop.sync()
    expect stored_paths(ann, folder) == ["small"]
  })
}

test "an owner's uploads that are still arriving are within twice the quota" with scenarios {
  with_settings(["OWNER_BYTES=1000"], () => {
    (ann, bo) = (sign_up("ann"), sign_up("bo"))
    var senders = [ann, ann, ann, bo].map(owner => enroll(owner, add_folder(owner), "pc"))
    for edit sender in senders {
      sender.write("big", big)
      _ = sender.plan()
      sender.client = sender.client.with_slow_body(10s)
    }

    statuses = tasks.map_index(4, i => senders[i].upload(big, big).status())
    expect statuses[..3].sorted() == [204, 403, 503] and statuses[3] == 204

    // Their room is free again, and what could never fit is refused for good.
    huge = "h".repeat(2001)
    senders[0].set_files("huge={huge}, a=1")
    _ = senders[0].plan()
    expect is_forbidden(senders[0].upload(huge, huge), "over_quota")
    expect senders[0].upload("1", "1").status() == 204
  })
}

test "an upload that another device has since stored doesn't count twice" with scenarios {
  with_folder(["OWNER_BYTES=400"], (_, _, laptop, desktop) => {
    laptop.set_files("a={small}, c=1")
    _ = laptop.plan()
    expect laptop.upload(small, small).status() == 204
    desktop.set_files("b={small}")
    expect_after_syncs(edit desktop, edit laptop, "a={small}, b={small}, c=1")
  })
}

test "a request is refused just if it would take its owner past a quota" (seed: Int)
    with scenarios {
  set_time_limit(5m)
  with_server(() => quota_model.play(seed))
}

// The devices are in the order of `Who`.
type OverHttp {
  owner: TestClient,
  folder: Text,
  devices: List<FakeDevice>,
  plans: Map<Who, Plan> = Map(),
}

OverHttp is Server {
  fn add_text(edit self, text: Str) {
    for edit device in @devices { device.texts[samples.content_of(text).sha256] = text }
  }

  fn stored(self) -> Listing {
    files = @owner.get("{@folder}/files").json_at("files")
    entries = json.try_decode<List<Entry>>(files) else panic("a malformed list of files")
    Map.of(entries, file => (Text(file.path), Content { size: file.size, sha256: file.sha256 }))
  }

  fn plan(edit self, who: Who, disk: Listing, skip: [Text]) -> List<Step> {
    @devices[Int(who)].disk = disk
    @devices[Int(who)].skip = skip
    @plans[who] = @devices[Int(who)].plan()
    @plans[who].steps
  }

  fn accepts(edit self, who: Who, step: Step) -> Bool { @devices[Int(who)].send(@plans[who], step) }

  fn roll_back(edit self, versions: Int, path: Text?, exact: Bool) {
    version = max(history_of(@owner, @folder).version - versions, 0)
    expect restore(@owner, @folder, version, path, exact).status() is 200 | 404 | 409
  }
}

test "no history of edits and syncs loses anyone's work" (history: List<(Who, Action)>)
    with scenarios {
  with_folder((ann, folder, laptop, desktop) => {
    devices = [copy laptop, copy desktop, enroll(ann, folder, "kiosk", "read_only")]
    var server = OverHttp { owner: ann, folder, devices }
    histories.play(edit server, history)
  })
}

test "an owner lists their folders, and a folder's files a page at a time" with scenarios {
  with_folder(commits: ["c=1, a=1, b/d=1"], (ann, folder, _, _) => {
    expect folder == "/folders/{ann.get("/folders").text_at("folders.0.id")}"
    first = ann.get("{folder}/files?limit=2")
    expect first.json_at("files") == "[{entry("a")},{entry("b/d")}]"
    rest = ann.get("{folder}/files?from={first.text_at("next")}")
    expect rest.json_at("files") == "[{entry("c")}]" and rest.json_at("next") == "null"
  })
}

test "removing a device, its folder or its owner shuts it out of every route at once"
    with scenarios {
  with_folder(commits: ["a=1"], (ann, folder, laptop, _) => {
    laptop.set_files("a=1, b=2")
    plan = laptop.plan()
    expect laptop.upload("2", "2").status() == 204

    (removed, route) = (each("{folder}/devices/{laptop.id}", folder, "/me"), each(0..5))
    simulate(only: [], () => {
      expect ann.delete(removed).status() == 204
      reply = match route {
        0 => laptop.submit()
        1 => laptop.upload("2", "2")
        2 => laptop.commit(plan)
        3 => laptop.client.get(content_at("", "1"))
        else => laptop.finish(plan)
      }

      expect reply.status() == 401
    })
  })
}

test "the history lists each commit, newest first, a page at a time" with scenarios {
  with_folder((ann, folder, laptop, _) => {
    expect ann.get("{folder}/history").body == `{"version":0,"oldest":0,"commits":[],"next":null}`
    for files in ["a=1, b=2", "a=3, b=2", "a=3, c=2"] { commit_files(edit laptop, files) }
    expect laptop.sync() == "" and ann.delete("{folder}/devices/{laptop.id}").status() == 204
    expect ann.get("{folder}/history").is_time_near("commits.0.at", 0s)

    first = history_of(ann, folder, "?limit=2")
    expect first.summary() == "0..3: 3 by laptop +1 ~0 -1, 2 by laptop +0 ~1 -0"
    rest = history_of(ann, folder, "?from={first.next else ""}")
    expect rest.summary() == "0..3: 1 by laptop +2 ~0 -0" and rest.next is none
    expect ann.get("{folder}/history?limit={each(0, 1001)}").status() == 400
  })
}

test "a file's history has just its commits, and what each left" with scenarios {
  with_folder(commits: ["a=1, d/b=2", "a=3, d/b=2, d/bb=4", ""], (ann, folder, _, _) => {
    expect history_of(ann, folder, "?path=d/b").summary()
      == "0..3: 3 by laptop +0 ~0 -3, 1 by laptop +2 ~0 -0"
    first = ann.get("{folder}/history?path=d/b&limit=1")
    expect first.json_at("commits.0.size") == "null" and first.json_at("commits.0.sha256") == "null"
    rest = ann.get("{folder}/history?path=d/b&from={first.text_at("next")}")
    expect rest.int_at("commits.0.size") == 1 and rest.json_at("next") == "null"
    expect rest.text_at("commits.0.sha256") == samples.content_of("2").sha256

    expect history_of(ann, folder, "?path=d").summary() == "0..3: "
    expect ann.get("{folder}/history?path=../a").status() == 400
    expect not ann.get("{folder}/history").contains(`"sha256"`)
  })
}

test "each version lists the files that it had" with scenarios {
  commits: List<Str> = [
    "a=1, d/b=2, d.x=1, é=1",
    "a=3, d/b=2, d.x=1, da=",
    "d=1, z=5",
    "a=1, d/b=4, z=5",
  ]
  with_folder(commits: commits, (ann, folder, _, _) => {
    for version, files in [""] + commits {
      expect files_at(ann, folder, version) == samples.listing_of(files)
    }

    expect ann.get("{folder}/files?version=4").body == ann.get("{folder}/files").body
    expect ann.get("{folder}/files?version=1&from=junk").int_at("files.size") == 4
    for version in [-1, 5, Int.max_value()] {
      expect is_missing(ann.get("{folder}/files?version={version}"), "no_such_version")
    }
  })
}

fn content_at(folder: Str, text: Str) -> Text {
  "{folder}/content/{samples.content_of(text).sha256}"
}

test "the owner can download any version's content, and a device only what's stored"
    with scenarios {
  with_folder(commits: ["a=one, b=two", "a=three, b=two"], (ann, folder, laptop, _) => {
    kill()
    start([])
    for text in ["one", "two", "three"] { expect ann.get(content_at(folder, text)).body == text }
    expect laptop.client.get(content_at("", "one")).status() == 404
    expect ann.get(content_at(add_folder(ann), "one")).status() == 404

    // Knowing an old checksum doesn't get it stored, and an upload is in no version.
    laptop.set_files("a=one, b=four")
    plan = laptop.plan()
    expect plan.summary() == "upload a, upload b, commit"
    expect laptop.upload("four", "four").status() == 204
    expect laptop.commit(plan).text_at("error") == "upload_missing"
    expect ann.get(content_at(folder, "four")).status() == 404
  })
}

test "history takes none of the quota, however much of it there is" with scenarios {
  texts = List.filled_by(5, i => "{i}".repeat(900))
  with_folder(["OWNER_BYTES=1000"], (ann, folder, laptop, _) => {
    for text in texts + texts { commit_files(edit laptop, "a={text}") }
    commit_files(edit laptop, "a={texts[4]}, b={"b".repeat(100)}")
    laptop.write("c", "1")
    _ = laptop.plan()
    expect is_forbidden(laptop.upload("1", "1"), "over_quota")
    expect ann.get(content_at(folder, texts[0])).body == texts[0]
  })
}

test "a history's bytes leave the disk with its folder or its account" with scenarios {
  with_folder(commits: ["a={big}", "a={small}"], (ann, folder, _, _) => {
    wait(1m)
    expect count_files_containing(big) == 1
    expect ann.delete(each(folder, "/me")).status() == 204
    expect becomes_true(1m, () => count_files_containing(big) + count_files_containing(small) == 0)
  })
}

// This finds a new route by itself.
test "every removal works while memory is short, and its rows are swept away" with scenarios {
  set_time_limit(5m)
  with_folder((ann, folder, laptop, _) => {
    is_in_use = each(false, true)
    if is_in_use {
      for text in [big, small] { commit_files(edit laptop, "a={text}") }
      laptop.write("b", "1")
      _ = laptop.plan()
    }

    (_, pattern) = each(served_routes().filter(((method, _)) => method == "DELETE"))

    // The library holds a caller who has many idempotency keys to a lower limit.
    (has_keys, other) = (each(false, true), add_folder(ann))
    for i in 0..if has_keys { 1000 } else { 0 } {
      expect ann.with_header("idempotency-key", "{i}").delete("{other}/history").status() == 204
    }

    owner = if has_keys { ann.with_header("idempotency-key", "last") } else { ann }
    runtime.simulate_memory_shortage(true)
    expect try_to_enroll(ann, folder, "pc", "read_write").status() == 507

    address = pattern.replace("/folders/:id", folder).replace(":device", laptop.id)
    expect owner.delete(address).status() == 204
    expect becomes_true(1m, () => stored_rows("leftovers").is_empty())
  })
}

// Four different texts of 400 bytes.
const drafts: List<Text> = List.filled_by(4, i => "draft {i}.".repeat(50))

test "the oldest commits are forgotten until the bytes fit, and theirs leave the disk"
    with scenarios {
  with_folder(["HISTORY_BYTES=1000"], (ann, folder, laptop, _) => {
    for text in drafts[..3] { commit_files(edit laptop, "a={text}") }
    expect history_of(ann, folder).oldest == 0
    commit_files(edit laptop, "a={drafts[3]}")
    expect history_of(ann, folder).summary() == "2..4: 4 by laptop +0 ~1 -0, 3 by laptop +0 ~1 -0"
    expect is_missing(ann.get("{folder}/files?version=1"), "no_such_version")
    expect ann.get(content_at(folder, drafts[0])).status() == 404
    expect becomes_true(1m, () => count_files_containing(drafts[0]) == 0)
    expect ann.get(content_at(folder, drafts[1])).body == drafts[1]
    expect is_missing(restore(ann, folder, 1), "no_such_version")
    expect_restored(restore(ann, folder, 2), 5, changed: 1)
    expect history_of(ann, folder).oldest == 2
  })
}

test "an owner's folders share the limit on paths, and a history can be deleted" with scenarios {
  with_folder(["HISTORY_PATHS=5"], ["a={big}, b=2, c=3"], (ann, p, laptop, _) => {
    q = add_folder(ann)
    var pc = enroll(ann, q, "pc")
    move_clock(-1h)  // Commits are forgotten in the order that they were made.
    commit_files(edit pc, "a=1, b=2")
    commit_files(edit laptop, "a=4, b=2, c=3")
    expect history_of(ann, p).oldest == 1 and history_of(ann, q).oldest == 0

    expect ann.delete("{p}/history").status() == 204
    expect history_of(ann, p).summary() == "2..2: " and history_of(ann, q).oldest == 0
    expect ann.get(content_at(p, big)).status() == 404 and laptop.sync() == ""
    expect becomes_true(1m, () => count_files_containing(big) == 0)
    expect files_at(ann, p, 2) == laptop.disk
  })
}

// Files named from `first` up to `end`, which all have this text.
fn numbered(first: Int, end: Int, text: Str) -> Text {
  List.filled_by(end - first, i => "{first + i}={text}").join(", ")
}

test "a busy folder doesn't end undo in one whose history has few paths" with scenarios {
  with_folder(["HISTORY_PATHS=80"], ["thesis=1", ""], (ann, p, _, _) => {
    q = add_folder(ann)
    var pc = enroll(ann, q, "pc")
    commit_files(edit pc, numbered(0, 50, "1"))
    edited = "{numbered(0, 30, "2")}, {numbered(30, 50, "1")}"
    commit_files(edit pc, edited)
    expect history_of(ann, p).oldest == 0 and history_of(ann, q).oldest == 1
    expect_restored(restore(ann, p, 1), 3, added: 1)

    commit_files(edit pc, "{edited}, {numbered(50, 131, "1")}")
    expect history_of(ann, p).summary() == "1..3: 3 by null +1 ~0 -0, 2 by laptop +0 ~0 -1"
    expect history_of(ann, q).summary() == "3..3: "
  })
}

test "a busy folder doesn't end undo in one whose history has few bytes" with scenarios {
  (size, oldest) = each((10, (0, 2)), (11, (2, 0)))
  with_folder(["HISTORY_BYTES=400"], ["thesis={"t".repeat(size)}", ""], (ann, p, _, _) => {
    q = add_folder(ann)
    var pc = enroll(ann, q, "pc")
    for i in 0..3 { commit_files(edit pc, "a={"{i}".repeat(200)}") }
    expect (history_of(ann, p).oldest, history_of(ann, q).oldest) == oldest
  })
}

test "a history that's over a lowered limit refuses no sync, and fits after it" with scenarios {
  with_folder(["OWNER_BYTES=400"], (ann, folder, laptop, _) => {
    for text in drafts { commit_files(edit laptop, "a={text}") }
    start(["OWNER_BYTES=400", "HISTORY_BYTES=1", "HISTORY_PATHS={each(1, Int.max_value())}"])
    commit_files(edit laptop, "a={drafts[0]}")
    expect history_of(ann, folder).summary() == "5..5: "
    commit_files(edit laptop, "a={drafts[1]}")
  })
}

fn expect_restored(reply: Reply, version: Int, added: Int = 0, changed: Int = 0, deleted: Int = 0) {
  counts = json.object().put("version", version).put("added", added).put("changed", changed)
  expect reply.status() == 200 and reply.body == counts.put("deleted", deleted).finish()
}

test "a wipe is undone, and a restore loses no edit that was on its way" with scenarios {
  with_folder(commits: ["a=1, d/b=2", "a=3, d/b=2", ""], (ann, folder, laptop, desktop) => {
    expect history_of(ann, folder).summary()
      == "0..3: 3 by laptop +0 ~0 -2, 2 by laptop +0 ~1 -0, 1 by laptop +2 ~0 -0"
    expect history_of(ann, folder, "?path=d/b").commits.map(it => (it.version, it.size))
      == [(3, none), (1, some(1))]
    expect files_at(ann, folder, 1) == samples.listing_of("a=1, d/b=2")
    expect ann.get(content_at(folder, "1")).body == "1"
    expect desktop.client.get(content_at("", "1")).status() == 404

    kill()
    start([])
    expect_restored(restore(ann, folder, 2), 4, added: 2)
    expect laptop.sync() == "download a, download d/b, finish"
    expect desktop.sync() == "download a, download d/b, finish"
    expect laptop.sync() == "" and desktop.sync() == "" and laptop.has_just("a=3, d/b=2")

    desktop.write("a", "4")
    plan = desktop.plan()
    expect desktop.upload("4", "4").status() == 204
    expect_restored(restore(ann, folder, 1, "a"), 5, changed: 1)
    expect ann.get("{folder}/history").json_at("commits.0.by") == "null"
    refused = desktop.commit(plan)
    expect refused.status() == 409 and refused.text_at("error") == "stale"
    expect_after_syncs(edit desktop, edit laptop, "a=1, a (conflict from desktop)=4, d/b=2")
  })
}

test "restoring a path leaves other files, unless it's exact" with scenarios {
  with_folder(commits: ["d/a=1, d/b=2, dd=3", "d/a.locked=1, d/b=2"], (ann, folder, _, _) => {
    expect history_of(ann, folder, "?limit=1").summary() == "0..2: 2 by laptop +1 ~0 -2"
    expect_restored(restore(ann, folder, 1, "d"), 3, added: 1)
    expect stored_paths(ann, folder) == ["d/a", "d/a.locked", "d/b"]
    expect_restored(restore(ann, folder, 1, "d"), 3)
    expect_restored(restore(ann, folder, 1, "d", exact: true), 4, deleted: 1)
    expect stored_paths(ann, folder) == ["d/a", "d/b"]
    expect_restored(restore(ann, folder, 3, exact: true), 5, added: 1)
    expect stored_paths(ann, folder) == ["d/a", "d/a.locked", "d/b"]
  })
}

test "a restore is refused if nothing was there, or a file is in the way" with scenarios {
  with_folder(commits: ["d/a=1", "d=2"], (ann, folder, _, _) => {
    for refused in [restore(ann, folder, 1), restore(ann, folder, 1, "d/a", exact: true)] {
      expect refused.status() == 409 and refused.text_at("error") == "in_the_way"
      expect refused.text_at("path") == "d" and refused.text_at("message").starts_with(`"d" `)
    }

    expect is_missing(restore(ann, folder, 1, "z"), "not_found")
    expect is_missing(restore(ann, folder, 9, "z"), "no_such_version")
    for body in [`{}`, `{"version":1,"path":""}`, `{"version":1,"path":"d/"}`] {
      expect ann.post("{folder}/restore", body).status() == 400
    }

    expect_restored(restore(ann, folder, 1, exact: true), 3, added: 1, deleted: 1)
    expect stored_paths(ann, folder) == ["d/a"]
    expect restore(ann, folder, 2, "d").text_at("path") == "d"
    expect_restored(restore(ann, folder, 2, "d", exact: true), 4, added: 1, deleted: 1)
  })
}

test "the restore of a wiped folder can be undone too" with scenarios {
  with_folder(commits: ["a=1", ""], (ann, folder, _, _) => {
    expect_restored(restore(ann, folder, 1), 3, added: 1)
    expect_restored(restore(ann, folder, 2), 3)
    expect_restored(restore(ann, folder, 2, exact: true), 4, deleted: 1)
  })
}

test "history is hidden from another owner, and refused to a device" with scenarios {
  with_folder(commits: ["a=1", ""], (ann, folder, laptop, _) => {
    bo = sign_up("bo")
    for (method, route, body) in [
      ("GET", "/history", ""),
      ("GET", "/history?path=a", ""),
      ("GET", "/files?version=1", ""),
      ("GET", "/files?version=9", ""),
      ("GET", content_at("", "1")[..], ""),
      ("POST", "/restore", `{"version":1}`),
      ("DELETE", "/history", ""),
    ] {
      hidden = bo.call(method, "{folder}{route}", body)
      expect is_missing(hidden, "not_found")
      expect hidden.body == bo.call(method, "/folders/missing{route}", body).body
      expect laptop.client.call(method, "{folder}{route}", body).status() == 401
    }

    expect history_of(ann, folder).commits.size == 2
  })
}

test "a restore is held to the quota as a commit is" with scenarios {
  more = "m".repeat(700)
  commits: List<Text> = ["big={big}", "small={small}", "small={small}, more={more}"]
  with_folder(["OWNER_BYTES=1000"], commits.map(files => files[..]), (ann, folder, _, _) => {
    expect is_forbidden(restore(ann, folder, 1), "over_quota")
    expect history_of(ann, folder).version == 3 and stored_paths(ann, folder) == ["more", "small"]
    expect_restored(restore(ann, folder, 1, exact: true), 4, added: 1, deleted: 2)
    expect stored_paths(ann, folder) == ["big"]
  })
}

test "whatever fails during a restore, it's all or nothing, and both versions keep their bytes"
    with scenarios {
  set_time_limit(5m)
  (earlier, later) = ("a=1, b=2", "a=3, c=4")
  with_folder(commits: [earlier, later], (ann, folder, laptop, _) => {
    simulate(() => { _ = restore(ann, folder, 1, exact: true) })
    _ = laptop.sync()
    expect laptop.has_just(earlier) or laptop.has_just(later)
    for text in ["1", "2", "3", "4"] { expect ann.get(content_at(folder, text)).body == text }
    expect files_at(ann, folder, 2) == samples.listing_of(later)
    expect restore(ann, folder, 1, exact: true).int_at("version") == 3
  })
}

test "a restore that a cut-off sync had begun to receive loses no edit" with scenarios {
  with_folder(commits: ["a=1", "a=2"], (ann, folder, laptop, _) => {
    expect_restored(restore(ann, folder, 1), 3, changed: 1)
    plan = laptop.plan()
    for step in plan.steps[..each(0, 1)] { expect laptop.carry_out(plan, step) }
    laptop.write("a", "3")
    expect_restored(restore(ann, folder, 2), 4, changed: 1)
    _ = laptop.sync()
    expect laptop.has_just("a=2, a (conflict from laptop)=3")
  })
}

test "a restore and a commit at once lose neither's files" with scenarios {
  with_folder(commits: ["a=1, b=2", "a=1"], (ann, folder, laptop, _) => {
    laptop.write("a", "3")
    plan = laptop.plan()
    expect laptop.upload("3", "3").status() == 204
    twin = copy laptop
    statuses = simulate(only: [], () => tasks.map_index(3, i => {
      if i == 0 { twin.commit(plan).status() } else { restore(ann, folder, 1, "b").status() }
    }))

    expect statuses == [204, 200, 200] or statuses == [409, 200, 200]
    _ = laptop.sync()
    expect laptop.has_just("a=3, b=2") and history_of(ann, folder).version == 4
  })
}

test "history and restores are just as a model with whole copies says" (seed: Int) with scenarios {
  set_time_limit(5m)
  with_server(() => history_model.play(seed))
}

const four_files = "mail.pst=1, d/x=2, d/y=3, dd=4"

test "a locked file that's skipped isn't deleted" with scenarios {
  with_folder(commits: [four_files], (ann, folder, laptop, desktop) => {
    laptop.set_files("d/x=2, d/y=3, dd=5")
    laptop.skip = ["mail.pst"]
    expect laptop.sync() == "upload dd, commit"
    expect history_of(ann, folder).summary() == "0..2: 2 by laptop +0 ~1 -0, 1 by laptop +4 ~0 -0"
    expect desktop.sync() == "download dd, finish"

    laptop.write("mail.pst", "1")
    laptop.skip = []
    expect laptop.sync() == ""
  })
}

test "a new device doesn't download a folder until it stops skipping it" with scenarios {
  with_folder(commits: [four_files], (ann, folder, _, _) => {
    var tablet = enroll(ann, folder, "tablet", each("read_write", "read_only"))
    tablet.skip = ["d"]
    expect tablet.sync() == "download dd, download mail.pst, finish"
    expect tablet.sync() == ""
    expect history_of(ann, folder).version == 1
    expect files_at(ann, folder, 1) == samples.listing_of(four_files)

    tablet.skip = []
    expect tablet.sync() == "download d/x, download d/y, finish"
  })
}

test "a skipped edit isn't uploaded until the next sync, and makes no conflict" with scenarios {
  with_folder(commits: [four_files], (_, _, laptop, _) => {
    laptop.set_files("mail.pst=1, d/x=6, d/y=7, dd=4")
    laptop.skip = ["d/x"]
    plan = laptop.plan()
    expect plan.summary() == "upload d/y, commit"
    expect is_missing(laptop.upload("6", "6"), "not_wanted")
    for step in plan.steps { expect laptop.carry_out(plan, step) }

    kill()
    start([])
    laptop.skip = []
    expect laptop.sync() == "upload d/x, commit"
  })
}

test "a file that's moved into a skipped folder counts as deleted" with scenarios {
  with_folder(commits: [four_files], (ann, folder, laptop, _) => {
    laptop.set_files("mail.pst=1, d/x=2, d/y=3, d/z=4")
    laptop.skip = ["d"]
    expect laptop.sync() == "delete_stored dd, commit"
    expect stored_paths(ann, folder) == ["d/x", "d/y", "mail.pst"]
  })
}

test "the entries of skip may repeat, overlap or match nothing" with scenarios {
  with_folder(commits: [four_files], (ann, folder, laptop, _) => {
    laptop.set_files("")
    laptop.skip = ["d", "d/x", "d", "dd", "mail.pst", "nothing"]
    expect laptop.sync() == "" and history_of(ann, folder).version == 1
  })
}

test "an invalid skip is refused, and leaves the open plan good" with scenarios {
  with_folder(commits: [four_files], (_, _, laptop, _) => {
    laptop.write("dd", "5")
    plan = laptop.plan()
    many = List.filled_by(1001, i => "{i}")
    invalid: List<List<Text>> = [["../a"], ["d/"], [""], many, List.filled(1001, Text("d"))]
    for skip in invalid {
      expect FakeDevice { ..laptop, skip }.submit().status() == 400
    }

    for step in plan.steps { expect laptop.carry_out(plan, step) }

    laptop.skip = many[..1000]
    expect laptop.sync() == ""
  })
}

test "an empty skip skips nothing, and skipped files are checked like any others" with scenarios {
  with_folder(commits: [four_files], (_, _, laptop, _) => {
    expect laptop.client.post("/plans", `{"files":[],"skip":[]}`).int_at("steps.size") == 5
    laptop.write("d", "5")
    laptop.skip = ["d"]
    expect laptop.submit().text_at("error") == "paths_clash"
  })
}

test "skipped stored files count toward a share" with scenarios {
  with_folder(["OWNER_PATHS=11"], [four_files], (ann, folder, _, _) => {
    refused = FakeDevice { ..enroll(ann, folder, "tablet"), skip: ["d"] }.submit()
    expect is_forbidden(refused, "too_many_paths")
    expect refused.text_at("message").contains("make that 12,")
  })
}

test "a download that a lock cut off is skipped, and made later without a conflict" with scenarios {
  with_folder(commits: [four_files], (_, _, laptop, desktop) => {
    desktop.write("mail.pst", "5")
    _ = desktop.sync()
    expect laptop.plan().summary() == "download mail.pst, finish"
    locked = FakeDevice {
      ..laptop,
      disk: samples.listing_of("d/x=2, d/y=3, dd=4"),
      skip: ["mail.pst"],
    }

    expect locked.plan().steps == []

    kill()
    start([])
    expect laptop.sync() == "download mail.pst, finish"
  })
}

test "a sync that skips a file can't undo a commit of it that's made at the same time"
    with scenarios {
  with_folder(commits: [four_files], (_, _, laptop, desktop) => {
    laptop.set_files("d/x=2, d/y=3, dd=5")
    laptop.skip = ["mail.pst"]
    desktop.write("mail.pst", "6")
    racers = [copy laptop, copy desktop]
    synced = simulate(only: [], () => tasks.map_index(2, i => {
      var racer = copy racers[i]
      racer.try_to_sync()
      racer
    }))

    (laptop, desktop) = (synced[0], synced[1])
    laptop.write("mail.pst", "1")
    laptop.skip = []
    expect_after_syncs(edit laptop, edit desktop, "mail.pst=6, d/x=2, d/y=3, dd=5")
  })
}

// A parameter may have no name to give, as in `?=1`.
fn refuses_parameter(reply: Reply, name: Str) -> Bool {
  reply.status() == 400
    and reply.text_at("message").ends_with("isn't a query parameter of this route")
    and (name == "" or reply.text_at("field") == name)
}

test "a query can't be mistaken for a narrower removal, restore or read" with scenarios {
  with_folder(commits: ["z=1, k=2", "k=3, new=4"], (ann, folder, _, _) => {
    expect refuses_parameter(ann.delete("{folder}?path=z"), "path")
    expect refuses_parameter(ann.delete("{folder}/history?path=z"), "path")
    restored = ann.post("{folder}/restore?path=z", `{"version":1,"exact":true}`)
    expect refuses_parameter(restored, "path")
    history = history_of(ann, folder)
    expect stored_paths(ann, folder) == ["k", "new"] and (history.version, history.oldest) == (2, 0)

    expect refuses_parameter(ann.get("{folder}/files?versoin=1"), "versoin")
    expect refuses_parameter(ann.get("{folder}/history?pth=z"), "pth")
    for known in ["{folder}/files?version=1&limit=1", "{folder}/history?path=z", "/healthz?x=1"] {
      expect ann.get(known).status() == 200
    }
  })
}

test "a device's request with a query is refused, and leaves its plan good" with scenarios {
  with_folder((_, _, laptop, _) => {
    laptop.set_files("a=1")
    plan = laptop.plan()
    expect refuses_parameter(laptop.client.post("/plans?skip=a", `{"files":[]}`), "skip")
    uploaded = laptop.client.call_with_bytes("PUT", "{content_at("", "1")}?x=1", "1")
    expect refuses_parameter(uploaded, "x")
    expect refuses_parameter(laptop.client.post("/plans/{plan.id}/commit?x=1", ""), "x")
    for step in plan.steps { expect laptop.carry_out(plan, step) }
  })
}

// README.md gives these, and no others.
fn documented_parameters(route: Str) -> List<Text> {
  match route {
    "GET /folders/:id/files" => ["limit", "from", "version"]
    "GET /folders/:id/history" => ["limit", "from", "path"]
    else => []
  }
}

// This finds a new route by itself.
test "every route refuses any parameter that it doesn't take, and changes nothing" (
  drawn: Text,
  value: Text?,
  is_first: Bool,
) with scenarios {
  set_time_limit(5m)
  with_folder(commits: ["a=1", "a=2"], (ann, folder, laptop, _) => {
    laptop.write("b", "1")
    plan = laptop.plan()
    rows = stored_rows()
    for (method, pattern) in served_routes() {
      if pattern == "/healthz" { continue }
      path = pattern
        .replace("/folders/:id", folder)
        .replace(":id", plan.id)
        .replace(":device", laptop.id)
        .replace(":sha256", samples.content_of("1").sha256)
      caller = if path.starts_with("/plans") or path.starts_with("/content") {
        laptop.client
      } else {
        ann
      }

      known = documented_parameters("{method} {pattern}")
      for name in [copy drawn, "limit", "from", "version", "path", "Path"] {
        if known.has(name) { continue }
        var query = known.map(other => "{other}=1")
        stray = name.percent_encode()
          + if value is none and name != "" { "" } else { "={(value else "").percent_encode()}" }
        query.insert(if is_first { 0 } else { query.size }, stray)
        expect refuses_parameter(caller.call(method, "{path}?{query.join("&")}", ""), name)
      }
    }

    expect stored_rows() == rows
  })
}

test "a route's own parameters may be empty or escaped, and so may a whole query" with scenarios {
  with_folder(commits: ["a=1", "b=2"], (ann, folder, _, _) => {
    for query in ["?", "?&", "?from=&version=", "?from=junk", "?%76ersion=2"] {
      expect ann.get("{folder}/files{query}").body == ann.get("{folder}/files").body
    }

    expect ann.get("{folder}/history?from=&path=").body == ann.get("{folder}/history").body
    expect ann.call("HEAD", "{folder}/files?limit=1", "").status() == 200
    expect ann.get("/folders?").status() == 200 and ann.get("/nowhere?x=1").status() == 404
    expect ann.put("/folders?x=1", "").status() == 405
  })
}

fn set_up_customer(name: Str) -> Customer {
  (owner, spare) = (sign_up(name), log_in(name))
  folder = add_folder(owner)
  var laptop = enroll(owner, folder, "{name} laptop")
  var kiosk = enroll(owner, folder, "{name} kiosk", "read_only")
  var stolen = enroll(owner, folder, "{name} phone")
  laptop.set_files("{name}.txt=by {name}")
  _ = laptop.sync()
  _ = restore(owner, folder, 0, exact: true)
  _ = owner.get(content_at(folder, "by {name}"))
  _ = restore(owner, folder, 1, "{name}.txt")
  _ = kiosk.sync()
  _ = stolen.plan()

  // This plan is left open, so that its upload can be sent again.
  var desktop = enroll(owner, folder, "{name} desktop")
  desktop.set_files("draft=draft by {name}")
  _ = desktop.plan()
  _ = desktop.upload("draft by {name}", "draft by {name}")
  Customer {
    people: [owner, laptop.client, desktop.client, kiosk.client],
    refused: [(kiosk.client, "PUT /content/*")],
    leavers: [
      (spare, spare.new_request("POST", "/logout", "")),
      (stolen.client, owner.new_request("DELETE", "{folder}/devices/{stolen.id}", "")),
    ],
  }
}

test "each route keeps owners apart" with scenarios {
  set_time_limit(5m)
  access_test.run(with_server, set_up_customer)
}

test "no sequence of requests breaks a rule" (seed: request_search.Seed) with scenarios {
  set_time_limit(5m)
  request_search.run(with_server, seed, set_up_customer)
}

test "nobody else can tell that Ann has a file" with scenarios {
  set_time_limit(5m)
  two_worlds.run(with_server, worlds => {
    (ann, bo) = (sign_up("ann"), set_up_customer("bo"))
    var laptop = enroll(ann, add_folder(ann), "laptop")
    laptop.set_files("secret=by bo")
    plan = laptop.plan()
    _ = worlds.secretly(owner: laptop.client, outsiders: bo.people + [anonymous()], () => {
      _ = laptop.upload("by bo", "by bo")
      laptop.commit(plan)
    })
  })
}

test "guessing a checksum doesn't show whether Ann has uploaded or stored it" with scenarios {
  set_time_limit(5m)
  is_committed = each(false, true)
  two_worlds.run(with_server, worlds => {
    (ann, bo) = (sign_up("ann"), sign_up("bo"))
    var laptop = enroll(ann, add_folder(ann), "laptop"), prober = enroll(bo, add_folder(bo), "pc")

    // A server's first upload is slower, whatever it holds, and that would show in later ids'
    // times.
    prober.set_files("own=1")
    _ = prober.sync()

    laptop.set_files("a=secret")
    plan = laptop.plan()
    _ = worlds.secretly(owner: laptop.client, outsiders: [bo, prober.client], () => {
      uploaded = laptop.upload("secret", "secret")
      if is_committed { laptop.commit(plan) } else { uploaded }
    })

    _ = laptop.submit()
    prober.set_files("guess=secret")
    _ = prober.client.get(content_at("", "secret"))
    _ = prober.commit(prober.plan())
    _ = prober.upload("secret", "secret")
  })
}

test "nobody else can tell that Ann has a folder" with scenarios {
  set_time_limit(5m)
  two_worlds.run(with_server, worlds => {
    (ann, bo) = (sign_up("ann"), set_up_customer("bo"))
    _ = worlds.secretly(owner: ann, outsiders: bo.people + [anonymous()], () => {
      ann.post("/folders", `{"name":"Secret"}`)
    })
  })
}
