// Calls the built server on real sockets and files, for the scripts in test/ and slow/.
import codec
import exec
import json { Json }
import settings
import sha256
import tasks
import web

data Login is Json { name: Text, password: Text }
data Joined is Json { token: Text }
data Named is Json { name: Text, access: Text? = none }
data Created is Json { id: Text, key: Text = "" }
pub data Entry is Json { path: Text, size: Int, sha256: Text }
pub data Submission is Json { files: List<Entry>, skip: List<Text> = [] }
pub data Step is Json { action: Text, sha256: Text = "", needs_bytes: Bool = false }
pub data Plan is Json { id: Text, steps: List<Step> }

pub const max_files = 50_000
const path_bytes = 160  // All of the paths together are then at the limit too.
pub const big_file_bytes = 64 << 20

// Starts the server, and waits until it says that it's ready.
pub fn start(variables: List<exec.EnvVar> = []) -> exec.Child {
  program = settings.program("PROGRAM") else panic("PROGRAM isn't set")
  options = exec.Start {
    output: :pipe,
    error: :inherit,
    settings: variables,
    overrides: exec.any_environment(),
  }

  :started(server) = exec.start(program, options) else panic("the server didn't start")
  if Exec.stream(server, :output)?.next() is none { panic("the server didn't start") }
  server
}

pub fn start_with_memory(limit: Setting) -> exec.Child {
  start([exec.EnvVar { name: "STET_MEMORY", value: limit }])
}

// A folder, its owner and its devices.
pub data Project { owner: web.Client, folder: Text, devices: List<web.Client> }

pub fn enroll_devices(owner_name: Str, count: Size) -> List<web.Client> {
  new_project(owner_name, count).devices
}

// Signs up, and enrolls this many devices in a new folder.
pub fn new_project(owner_name: Str, count: Size) -> Project {
  url = settings.url("URL") else panic("URL isn't set")
  var owner = web.Client { site: web.site(url), timeout: 60s }
  login = Login { name: owner_name, password: "a long password" }
  owner.auth =
    web.bearer_from_secret(owner.post_json<Joined>("/join", json.encode(login)).token, url)
  add_project(owner, count)
}

pub fn add_project(owner: web.Client, count: Size) -> Project {
  folder = owner.post_json<Created>("/folders", json.encode(Named { name: "Project" })).id
  devices = List.filled_by(count, i => {
    enroll(owner, folder, "device {i}")?.client else panic("the server is full")
  })

  Project { owner, folder, devices }
}

pub data Device { id: Text, client: web.Client }

// Returns none if the server is full. Near that, any write may have to be sent again.
pub fn enroll(owner: web.Client, folder: Str, name: Str) -> Device? {
  url = settings.url("URL") else panic("URL isn't set")
  new = json.encode(Named { name, access: "read_write" })
  request = web.Request { method: "POST", body: :json(new) }
  for _ in 0..3 {
    :response(reply) =
      owner.send("/folders/{folder}/devices", request) else panic("enrolling got no answer")
    if reply.status == 507 { return none }
    if reply.body.contains("low on memory") { continue }
    Created { id, key } = json.decode<Created>(reply.body)
    return Device { id, client: web.Client { ..owner, auth: web.bearer_from_secret(key, url) } }
  }

  panic("enrolling was stopped three times")
}

fn checksum(bytes: [u8]) -> Text { codec.hex(sha256.sha256(bytes)) }

pub fn Entry.new(path: Str, text: Str) -> Entry {
  Entry { path, size: text.size, sha256: checksum(text) }
}

// The first file has the first text, and the others share the rest.
pub fn largest_listing(folder: Str, texts: [Text]) -> List<Entry> {
  entries = texts.map(text => Entry("", text))
  List.filled_by(max_files, i => {
    which = if i == 0 { 0 } else { 1 + i % (texts.size - 1) }
    path = "{folder}/{i.zero_pad(path_bytes - folder.size - 1)}"
    Entry { ..entries[which], path }
  })
}

pub fn submit(device: web.Client, files: [Entry], skip: [Text] = []) -> Plan {
  body = json.encode(Submission { files, skip })
  request = web.Request { method: "POST", body: :json(body), max_body: 64 << 20 }
  json.decode<Plan>(device.request("/plans", request).body)
}

fn try_to_submit(device: web.Client, files: [Entry]) -> web.SendResult {
  body = json.encode(Submission { files })
  device.send("/plans", web.Request { method: "POST", body: :json(body), max_body: 64 << 20 })
}

pub fn expect_refusal(device: web.Client, files: [Entry], status: Int, code: Str) {
  :response(reply) = try_to_submit(device, files) else panic("a listing got no answer")
  expect_error(reply, status, code)
}

fn expect_error(reply: web.Response, status: Int, code: Str) {
  if reply.status != status or not reply.body.contains(json.quote(code)) {
    panic("expected {code}, and got {reply.status}")
  }
}

// Does the part of a sync that involves the server, and checks how many steps have this action.
pub fn sync(device: web.Client, files: [Entry], texts: [Text], action: Str, count: Int) {
  plan = submit(device, files)
  found = plan.steps.count(step => step.action == action)
  if found != count { panic("expected {count} of {action}, and got {found}") }

  by_checksum = Map.of(texts, text => (checksum(text), copy text))
  _ = tasks.map(plan.steps.filter(step => step.needs_bytes), max_tasks: 32, step => {
    put = web.Request { method: "PUT", body: :bytes("text/plain", by_checksum[step.sha256]) }
    _ = device.request("/content/{step.sha256}", put)
  })

  var downloaded = Set<Text>()
  for step in plan.steps {
    if step.action == "download" and downloaded.add(step.sha256) {
      reply = device.request("/content/{step.sha256}", web.Request { max_body: big_file_bytes })
      if checksum(reply.body) != step.sha256 { panic("a download has the wrong bytes") }
    } else if step.action is "commit" | "finish" {
      _ = device.post("/plans/{plan.id}/{step.action}", :empty)
    }
  }
}

data FileList is Json { files: List<Entry>, next: Text? }
data CommitList is Json { oldest: Int }
data Restore is Json { version: Int, exact: Bool = false }
pub data Restored is Json { version: Int, added: Int = 0, changed: Int = 0, deleted: Int = 0 }

pub fn Project.files_at(self, version: Int) -> List<Entry> {
  var files = List<Entry>(), cursor = ""
  loop {
    page = @owner.get_json<FileList>("/folders/{@folder}/files?version={version}&from={cursor}")
    files += page.files
    cursor = page.next else return files
  }
}

pub fn Project.oldest(self) -> Int {
  @owner.get_json<CommitList>("/folders/{@folder}/history").oldest
}

pub fn Project.forget_history(self) {
  _ = @owner.request("/folders/{@folder}/history", web.Request { method: "DELETE" })
}

pub fn Project.expect_restore(self, version: Int, expected: Restored, exact: Bool = false) {
  body = json.encode(Restore { version, exact })
  restored = @owner.post_json<Restored>("/folders/{@folder}/restore", body)
  if restored != expected { panic("expected {expected}, and got {restored}") }
}

pub fn Project.expect_refused_restore(self, version: Int, status: Int, code: Str) {
  request = web.Request { method: "POST", body: :json(json.encode(Restore { version })) }
  :response(reply) =
    @owner.send("/folders/{@folder}/restore", request) else panic("a restore got no answer")
  expect_error(reply, status, code)
}

// Has the owners take turns to enroll a device that lists new files, and half as many after each
// refusal, until enrolling gets 507. Returns the devices' ids.
pub fn fill_memory(projects: [Project]) -> List<Text> {
  files = List.filled_by(max_files, i => {
    path = i.zero_pad(150)
    Entry(path, text: path)
  })

  var ids = List<Text>(), count = max_files
  loop {
    project = projects[ids.size % projects.size]
    device = enroll(project.owner, project.folder, "filler") else return ids
    ids.push(device.id)
    is_accepted =
      try_to_submit(device.client, files[..count]) is :response(reply) and reply.status == 201
    if not is_accepted { count = count.ceil_div(2) }
  }
}

pub fn remove(owner: web.Client, address: Url) {
  :response(reply) =
    owner.send(address, web.Request { method: "DELETE" }) else panic("a removal got no answer")
  if reply.status != 204 { panic("a removal got {reply.status}") }
}

// Within a minute, the owner has to be able to enroll a device, and sync a new file.
pub fn expect_room(project: Project) {
  for _ in 0..60 {
    device = enroll(project.owner, project.folder, "new") else {
      _ = Timer.sleep(1s)
      continue
    }

    file = Entry("a", "hello")
    return sync(device.client, [file], ["hello"], "upload", 1)
  }

  panic("the room wasn't given back")
}
