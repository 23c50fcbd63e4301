// Helpers for the tests that run the real server on a simulated network, disk and clock.
import json
import server/scenarios { Reply, TestClient, as_user, main_host }
import ./main

const operator_token = "an-operator-token-for-tests"

pub fn with_server(scene: fn()) {
  scenarios.run(main.main, settings: ["OPERATOR_TOKENS=olga:{operator_token}"], scene)
}

pub fn operator() -> TestClient {
  as_user("olga").with_header("authorization", "Bearer {operator_token}")
}

// Returns the new client's id.
pub fn open_contract(name: Str, quota_bytes: Int = 1 << 30) -> Text {
  body = json.object().put("name", name).put("quota_bytes", quota_bytes).finish()
  operator().post("/clients", body).text_at("id")
}

pub fn issue_key(client: Str, tester: Str) -> TestClient {
  issued = operator().post("/clients/{client}/keys", json.object().put("tester", tester).finish())
  as_user(tester).with_header("authorization", "Bearer {issued.text_at("token")}")
}

// Opens a contract, and returns its first tester.
pub fn tester_of(name: Str, quota_bytes: Int = 1 << 30) -> TestClient {
  issue_key(open_contract(name, quota_bytes), name)
}

pub fn upload(tester: TestClient, name: Str, bytes: [u8]) -> Reply {
  tester.call_with_bytes("PUT", "/files/{name}", bytes)
}

pub fn upload_public(name: Str, bytes: [u8]) -> Reply {
  operator().call_with_bytes("PUT", "/public/{name}", bytes)
}

pub fn download(tester: TestClient, name: Str) -> List<u8> {
  reply = tester.get("/files/{name}/content")
  expect reply.status() == 200
  reply.bytes()
}

// The paths of the uploads on the server's disk. The library's own files there begin with a dash.
pub fn stored_files() -> List<Text> {
  paths = main_host().edit_disk(disk => disk.files.keys())
  paths.filter(path => path.contains("blobs/") and not path.contains("blobs/-"))
}
