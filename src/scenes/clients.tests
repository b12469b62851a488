// The people and devices that call the server in a scene.
import json { Json }
import server/scenarios { Reply, TestClient, anonymous, as_user }
import ../listings { Entry, Listing }
import ../samples

pub fn sign_up(name: Str) -> TestClient {
  as_user(name).with_login(anonymous().post("/join", "name={name}&password={name}+password", :form))
}

pub fn log_in(name: Str) -> TestClient {
  as_user(name)
    .with_login(anonymous().post("/login", "name={name}&password={name}+password", :form))
}

pub fn try_to_add_folder(owner: TestClient, name: Str) -> Reply {
  owner.post("/folders", json.object().put("name", name).finish())
}

// Returns the new folder's address.
pub fn add_folder(owner: TestClient) -> Text {
  reply = try_to_add_folder(owner, "{owner.name}'s project")
  "/folders/{reply.text_at("id")}"
}

pub fn try_to_enroll(owner: TestClient, folder: Str, name: Str, access: Str) -> Reply {
  owner.post("{folder}/devices", json.object().put("name", name).put("access", access).finish())
}

pub fn is_forbidden(reply: Reply, code: Str) -> Bool {
  reply.status() == 403 and reply.text_at("error") == code
}

pub fn is_missing(reply: Reply, code: Str) -> Bool {
  reply.status() == 404 and reply.text_at("error") == code
}

data FileList is Json { files: List<Entry>, next: Text? }

// Reads all of a version's files, two at a time, and expects them to be in order.
pub fn files_at(owner: TestClient, folder: Str, version: Int) -> Listing {
  var entries = List<Entry>(), cursor = ""
  loop {
    reply = owner.get("{folder}/files?version={version}&limit=2&from={cursor}")
    page = json.try_decode<FileList>(reply.body) else panic("a malformed list of files")
    entries += page.files
    expect page.files.size <= 2 and (cursor == "" or not page.files.is_empty())
    cursor = page.next else break
  }

  files = samples.listing_from(entries)
  expect files.size == entries.size and files.keys().is_sorted()
  files
}

pub fn restore(
  owner: TestClient,
  folder: Str,
  version: Int,
  path: Str? = none,
  exact: Bool = false,
) -> Reply {
  var body = json.object().put("version", version)
  if path is some(top) { body = body.put("path", top) }
  if exact { body = body.put("exact", true) }
  owner.post("{folder}/restore", body.finish())
}

pub data Commit is Json {
  version: Int,
  by: Text?,
  added: Int,
  changed: Int,
  deleted: Int,
  size: Int?,
  sha256: Text?,
}

pub data CommitList is Json { version: Int, oldest: Int, commits: List<Commit>, next: Text? }

pub fn history_of(owner: TestClient, folder: Str, query: Str = "") -> CommitList {
  json.try_decode<CommitList>(owner.get("{folder}/history{query}").body)
    else panic("a malformed history")
}

// As in "0..2: 2 by laptop +0 ~1 -0, 1 by laptop +2 ~0 -0".
pub fn CommitList.summary(self) -> Text {
  lines = @commits.map(commit => {
    "{commit.version} by {commit.by else "null"} +{commit.added} ~{commit.changed} -{commit.deleted}"
  })

  "{@oldest}..{@version}: {lines.join(", ")}"
}

pub fn stored_paths(owner: TestClient, folder: Str) -> List<Text> {
  page = owner.get("{folder}/files")
  List.filled_by(page.int_at("files.size"), i => page.text_at("files.{i}.path"))
}

pub fn content_at(folder: Str, text: Str) -> Text {
  "{folder}/content/{samples.content_of(text).sha256}"
}

pub fn expect_restored(
  reply: Reply,
  version: Int,
  added: Int = 0,
  changed: Int = 0,
  deleted: Int = 0,
) {
  counts = json.object().put("version", version).put("added", added).put("changed", changed)
  expect reply.status() == 200 and reply.body == counts.put("deleted", deleted).finish()
}

// One file of a listing, as JSON. It has the text "1" unless it's told otherwise.
pub fn entry(path: Str, size: Int = 1, sha256: Str = samples.content_of("1").sha256) -> Text {
  json.object().put("path", path).put("size", size).put("sha256", sha256).finish()
}
