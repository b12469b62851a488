// The people and devices that call the server in a scene.
import json
import server/scenarios { Reply, TestClient, anonymous, as_user }

pub fn sign_up(name: Str) -> TestClient {
  as_user(name).with_login(anonymous().post("/join", "name={name}&password={name}+password", :form))
}

pub fn log_in(name: Str) -> TestClient {
  as_user(name)
    .with_login(anonymous().post("/login", "name={name}&password={name}+password", :form))
}

// Returns the new folder's address.
pub fn add_folder(owner: TestClient) -> Text {
  reply = owner.post("/folders", json.object().put("name", "{owner.name}'s project").finish())
  "/folders/{reply.text_at("id")}"
}

pub fn try_to_enroll(owner: TestClient, folder: Str, name: Str, access: Str) -> Reply {
  owner.post("{folder}/devices", json.object().put("name", name).put("access", access).finish())
}

pub fn is_forbidden(reply: Reply, code: Str) -> Bool {
  reply.status() == 403 and reply.text_at("error") == code
}
