// Uploads that are sent a part at a time, each on a connection of its own.
import server/scenarios { TestClient, main_host }
import ./scenes { stored_files, tester_of, with_server }

with scenarios

// The server holds back some 256 KiB of each upload before it writes, so a part is more than that.
const part_bytes = 300_000

fn head_of(tester: TestClient, name: Str, framing: Str) -> Text {
  (header, token) = tester.headers[0]
  "PUT /files/{name} HTTP/1.1\r\nhost: localhost\r\n{header}: {token}\r\n{framing}\r\n\r\n"
}

fn chunk_of(text: Str) -> Text { "{text.size.hex(1)}\r\n{text}\r\n" }

fn bytes_on_disk() -> Int {
  paths = stored_files()
  main_host().edit_disk(disk => paths.sum(path => disk.files[path].size))
}

test "an upload that gives no length is refused as soon as it passes the quota" {
  with_server(() => {
    acme = tester_of("acme", quota_bytes: 100)
    head = head_of(acme, "a", "transfer-encoding: chunked")
    replies = scenarios.write("endless", head + chunk_of("x".repeat(2 * part_bytes)), 1s)
    expect bytes_on_disk() == 0
    expect replies.map(reply => reply.end) == [:status(409)]
  })
}

test "uploads that each fit the quota can't fill the disk together" {
  with_server(() => {
    acme = tester_of("acme", quota_bytes: 2 * part_bytes)
    for name in ["a", "b", "c", "d"] {
      head = head_of(acme, name, "content-length: {2 * part_bytes}")
      _ = scenarios.write(name, head + "x".repeat(2 * part_bytes - 1), 1s)
    }

    expect 0 < bytes_on_disk() <= 2 * part_bytes
  })
}
