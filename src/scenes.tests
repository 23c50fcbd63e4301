// Helpers for the tests that run the real server on a simulated network, disk and clock.
import io
import json
import server/scenarios {
  Reply, TestClient, as_user, kill, main_host, remove_file, start, write_file,
}
import ./byte_ranges { ByteRange }
import ./main
import ./samples { checksum }

const operator_token = "an-operator-token-for-tests"

const operators = "OPERATOR_TOKENS=olga:{operator_token}"

pub fn with_delay(delay: Duration, scene: fn()) {
  scenarios.run(main.main, settings: [operators, "HOUSEKEEPING_DELAY={delay}"], scene)
}

// Housekeeping doesn't wait here, so that it runs at the same time as the scene's requests.
pub fn with_server(scene: fn()) { with_delay(0s, scene) }

pub fn with_lifetime(lifetime: Duration, scene: fn()) {
  scenarios.run(
    main.main,
    settings: [operators, "HOUSEKEEPING_DELAY=0s", "UNFINISHED_LIFETIME={lifetime}"],
    scene,
  )
}

pub fn with_usual_delay(scene: fn()) { scenarios.run(main.main, settings: [operators], scene) }

pub fn operator() -> TestClient {
  as_user("olga").with_header("authorization", "Bearer {operator_token}")
}

// Returns the new client's id.
pub fn open_contract(name: Str, quota_bytes: Int = 1 << 30) -> Text {
  body = json.object().put("name", name).put("quota_bytes", quota_bytes).finish()
  operator().post("/clients", body).text_at("id")
}

pub fn issue_key(client: Str, tester: Str) -> TestClient {
  issued = operator().post("/clients/{client}/keys", json.object().put("tester", tester).finish())
  as_user(tester).with_header("authorization", "Bearer {issued.text_at("token")}")
}

// Opens a contract, and returns its first tester.
pub fn tester_of(name: Str, quota_bytes: Int = 1 << 30) -> TestClient {
  issue_key(open_contract(name, quota_bytes), name)
}

pub fn upload(tester: TestClient, name: Str, bytes: [u8]) -> Reply {
  tester.call_with_bytes("PUT", "/files/{name}", bytes)
}

// The head of a request such as "PUT /files/a", for a test that has to send the bytes itself.
pub fn head_of(caller: TestClient, request: Str, header_lines: Str) -> Text {
  (header, token) = caller.headers[0]
  "{request} HTTP/1.1\r\nhost: localhost\r\n{header}: {token}\r\n{header_lines}\r\n\r\n"
}

pub fn upload_public(name: Str, bytes: [u8]) -> Reply {
  operator().call_with_bytes("PUT", "/public/{name}", bytes)
}

pub fn download(tester: TestClient, name: Str) -> List<u8> {
  reply = tester.get("/files/{name}/content")
  expect reply.status() == 200
  reply.bytes()
}

pub fn declaration(name: Str, bytes: [u8]) -> Text {
  body = json.object().put("name", name).put("sha256", checksum(bytes)).put("size", bytes.size)
  body.finish()
}

// Begins an upload of these bytes in pieces.
pub fn begin_upload(tester: TestClient, name: Str, bytes: [u8]) -> Reply {
  tester.post("/uploads", declaration(name, bytes))
}

pub fn path_of(begun: Reply) -> Text { "/uploads/{begun.text_at("id")}" }

pub fn send_piece(tester: TestClient, path: Str, offset: Int, bytes: [u8]) -> Reply {
  tester.call_with_bytes("PUT", "{path}?offset={offset}", bytes)
}

// Begins an upload and sends all that it lacks, and returns its path.
pub fn send_all(tester: TestClient, name: Str, bytes: [u8]) -> Text {
  begun = begin_upload(tester, name, bytes)
  path = path_of(begun)
  for offset in begun.int_at("received")..bytes.size by 100_000 {
    expect send_piece(tester, path, offset, bytes[offset..].first_items(100_000)).status() == 200
  }

  path
}

pub fn finish(tester: TestClient, path: Str) -> Reply { tester.post("{path}/finish", "") }

// Asks to skip the upload of these bytes.
pub fn declare(tester: TestClient, name: Str, bytes: [u8]) -> Reply {
  tester.post("/challenges", declaration(name, bytes))
}

// The answer of someone whose file has these bytes.
pub fn answer_body(challenge: Reply, bytes: [u8]) -> Text {
  var hashed = challenge.text_at("id").into_bytes()
  ranges = json.try_decode<List<ByteRange>>(challenge.json_at("ranges")) else panic("bad ranges")
  for range in ranges {
    hashed.extend(bytes.slice(range.offset, range.offset + range.length) else break)
  }

  json.object().put("sha256", checksum(hashed)).finish()
}

pub fn answer_with(tester: TestClient, challenge: Reply, bytes: [u8]) -> Reply {
  tester.post("/challenges/{challenge.text_at("id")}/answer", answer_body(challenge, bytes))
}

pub fn skip(tester: TestClient, name: Str, bytes: [u8]) -> Reply {
  answer_with(tester, declare(tester, name, bytes), bytes)
}

// The paths of the uploads on the server's disk, with just one for those that share storage.
pub fn stored_files() -> List<Text> {
  paths = main_host().edit_disk(disk => disk.files.keys())
  paths.filter(path => path.starts_with("data/files/"))
}

// The path and the bytes of each file in or below a folder on the server's disk.
pub fn files_in(folder: Str) -> Map<Text, List<u8>> {
  var files = main_host().edit_disk(disk => copy disk.files)
  files.retain((path, _) => path.starts_with("{folder}/"))
  files
}

// The store alone, as an operator would copy it.
pub fn store_files() -> Map<Text, List<u8>> {
  var files = files_in("data")
  files.retain((path, _) => path.count("/") == 1)
  files
}

pub fn replace_store(files: Map<Text, List<u8>>) {
  for path in store_files().keys() { remove_file(path) }
  for path, bytes in files { write_file(path, bytes) }
}

// Follows README.md's steps for putting a store back, and returns the one that was there.
pub fn restart_with(store: Map<Text, List<u8>>) -> Map<Text, List<u8>> {
  kill()
  replaced = store_files()
  replace_store(store)
  main_host().run_function(() => {
    if not io.exists("data/set-aside") { return }

    for name in io.list_names("data/set-aside") {
      io.rename("data/set-aside/{name}", "data/files/{name}")
    }
  })

  start([])
  replaced
}
