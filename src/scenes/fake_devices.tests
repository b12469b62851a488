// A device for scenes, whose disk is in memory.
import json { Json }
import server/scenarios { Reply, TestClient, as_user }
import ./clients
import ../listings { Entry, Listing }
import ../samples
import ../steps { Step }

pub data Plan is Json { id: Text, steps: List<Step> }

pub fn Plan.summary(self) -> Text { samples.describe(@steps) }

pub data FakeDevice {
  client: TestClient,
  id: Text,
  disk: Listing = Map(),
  texts: Map<Text, Text> = Map(),  // Each file's text, by its checksum.
  skip: List<Text> = [],
}

pub fn enroll(owner: TestClient, folder: Str, name: Str, access: Str = "read_write") -> FakeDevice {
  reply = clients.try_to_enroll(owner, folder, name, access)
  FakeDevice { client: as_user(name).with_login(reply, token_at: "key"), id: reply.text_at("id") }
}

// Replaces all of its files, as its user might while it's offline.
pub fn FakeDevice.set_files(edit self, files: Str) {
  @disk.clear()
  for path, text in samples.texts_of(files) { @write(path, text) }
}

pub fn FakeDevice.write(edit self, path: Str, text: Str) {
  content = samples.content_of(text)
  @disk[path] = content
  @texts[content.sha256] = text
}

// Sends `body`, and says that it's the content `text`.
pub fn FakeDevice.upload(self, text: Str, body: Str) -> Reply {
  @client.call_with_bytes("PUT", "/content/{samples.content_of(text).sha256}", body)
}

// The same, with no Content-Length.
pub fn FakeDevice.upload_in_chunks(self, text: Str, body: Str, chunk_size: Size) -> Reply {
  var head = "PUT /content/{samples.content_of(text).sha256} HTTP/1.1\r\nhost: 127.0.0.1\r\n"
  for (name, value) in @client.headers { head.add("{name}: {value}\r\n") }
  var request = concat([head, "transfer-encoding: chunked\r\n\r\n"])
  for chunk in body.bytes.chunks(chunk_size) {
    request += concat(["{chunk.size.hex(1)}\r\n", chunk, "\r\n"])
  }

  request.extend("0\r\n\r\n")
  var buffer = List<u8>()
  scenarios.exchange(scenarios.port, request, 65_000, 0, edit buffer)
}

pub fn FakeDevice.download(self, text: Str) -> Reply {
  @client.get("/content/{samples.content_of(text).sha256}")
}

pub fn FakeDevice.submit(self) -> Reply {
  entries = @disk.map((path, content) => Entry(path, content))
  var body = json.object().put("files", entries)
  if not @skip.is_empty() { body = body.put("skip", @skip) }
  @client.post("/plans", body.finish())
}

pub fn FakeDevice.plan(self) -> Plan {
  reply = @submit()
  expect reply.status() == 201
  plan_in(reply)
}

pub fn plan_in(reply: Reply) -> Plan {
  json.try_decode<Plan>(reply.body) else panic("a malformed plan")
}

pub fn FakeDevice.commit(self, plan: Plan) -> Reply { @client.post("/plans/{plan.id}/commit", "") }

pub fn FakeDevice.finish(self, plan: Plan) -> Reply { @client.post("/plans/{plan.id}/finish", "") }

pub fn FakeDevice.has_just(self, files: Str) -> Bool { @disk == samples.listing_of(files) }

// Makes the step's request, if it has one. Returns false if the server doesn't accept it.
pub fn FakeDevice.send(edit self, plan: Plan, step: Step) -> Bool {
  match step {
    :upload(upload) if upload.needs_bytes => {
      text = @texts[upload.sha256]
      @upload(text, text).end is :status(204)
    }
    :commit => @commit(plan).end is :status(204)
    :download(download) => {
      reply = @client.get("/content/{download.sha256}")
      if reply.end is not :status(200) { return false }
      expect samples.content_of(reply.body).sha256 == download.sha256
      @texts[download.sha256] = reply.body
      true
    }
    :finish => @finish(plan).end is :status(204)
    else => true
  }
}

pub fn FakeDevice.carry_out(edit self, plan: Plan, step: Step) -> Bool {
  if not @send(plan, step) { return false }
  samples.carry_out(edit @disk, step)
  true
}

// Gets a plan and carries out all of it. Returns its summary.
pub fn FakeDevice.sync(edit self) -> Text {
  plan = @plan()
  for step in plan.steps { expect @carry_out(plan, step) }
  plan.summary()
}

// Syncs until a request fails.
pub fn FakeDevice.try_to_sync(edit self) {
  reply = @submit()
  if reply.end is not :status(201) { return }
  plan = plan_in(reply)
  for step in plan.steps {
    if not @carry_out(plan, step) { return }
  }
}
