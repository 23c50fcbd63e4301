// Uploads that are sent a part at a time, each on a connection of its own.
import tasks
import server/scenarios { TestClient, main_host, wait }
import ./samples { zeros }
import ./scenes { head_of, stored_files, tester_of, upload, with_server }

with scenarios

// The server holds back some 256 KiB of each upload before it writes, so a part is more than that.
const part_bytes = 300_000

fn chunk_of(text: Str) -> Text { "{text.size.hex(1)}\r\n{text}\r\n" }

fn bytes_on_disk() -> Int {
  paths = stored_files()
  main_host().edit_disk(disk => paths.sum(path => disk.files[path].size))
}

test "an upload that gives no length is refused as soon as it passes the quota" {
  with_server(() => {
    acme = tester_of("acme", quota_bytes: 100)
    head = head_of(acme, "PUT /files/a", "transfer-encoding: chunked")
    replies = scenarios.write("endless", head + chunk_of("x".repeat(2 * part_bytes)), 1s)
    expect bytes_on_disk() == 0
    expect replies.map(reply => reply.end) == [:status(409)]
  })
}

test "uploads that each fit the quota can't fill the disk together" {
  with_server(() => {
    acme = tester_of("acme", quota_bytes: 2 * part_bytes)
    head = head_of(acme, "PUT /files/a", "content-length: {2 * part_bytes}")
    _ = tasks.all(
      () => tasks.map_index(4, at => {
        scenarios.write("{at}", head + "x".repeat(2 * part_bytes - 1), 1s)
      }),
      () => {
        wait(1s)
        expect 0 < bytes_on_disk() <= 2 * part_bytes
      },
    )
  })
}

test "an upload waits half a minute for its turn, and only if there's no room beside the others" {
  with_server(() => {
    acme = tester_of("acme", quota_bytes: 100)
    _ = scenarios.write("slow", head_of(acme, "PUT /files/a", "content-length: 60"), 1s)
    expect upload(acme.with_timeout(1s), "a", zeros(40)).status() == 201

    began = Clock.now()
    expect upload(acme, "a", zeros(41)).text_at("error") == "too_many_uploads"
    expect 30s <= Clock.now() - began < 31s
  })
}

type Pick = Int where 0 <= it <= 1
type Parts = Int where 1 <= it <= 4

data Transfer { name: Pick, parts: Parts, gives_length: Bool, hangs_up: Bool }

// The request, split just before the body's last byte.
fn Transfer.halves(self, tester: TestClient) -> (Text, Text) {
  most = "x".repeat(@parts * part_bytes - 1)
  if @gives_length {
    return (head_of(tester, "PUT /files/{@name}", "content-length: {most.size + 1}") + most, "x")
  }

  head = head_of(tester, "PUT /files/{@name}", "transfer-encoding: chunked")
  (head + chunk_of(most), chunk_of("x") + chunk_of(""))
}

// Pauses for two seconds before the last byte. Returns the status, or none if it hangs up then.
fn Transfer.send(self, tester: TestClient, connection: Str) -> Int? {
  (most, rest) = @halves(tester)
  if scenarios.write(connection, most, 2s)[0].end is :status(early) { return early }
  if @hangs_up {
    scenarios.close(connection)
    return none
  }

  scenarios.write(connection, rest, 30s)[0].status()
}

test "whatever a client has under way stays within its quota, and all that fits is saved" (
  transfers: [Transfer; 4],
) {
  set_time_limit(5m)
  quota_parts = 3
  with_server(() => {
    (acme, bolt) = (tester_of("acme", quota_bytes: quota_parts * part_bytes), tester_of("bolt"))
    (statuses, _) = tasks.all(
      () => tasks.map_index(4, at => transfers[at].send(acme, "{at}")),
      () => {
        wait(1s)
        expect bytes_on_disk() <= quota_parts * part_bytes
        expect upload(bolt.with_timeout(500ms), "0", "isn't held up").status() == 201
      },
    )

    possible = transfers.filter(transfer => transfer.parts <= quota_parts)
    most_parts = [0, 1].sum(name => {
      possible.filter(transfer => transfer.name == name).map(it => it.parts).max() else 0
    })

    for at, transfer in transfers {
      status = statuses[at] else continue
      expect if transfer.parts > quota_parts {
        status == 409
      } else {
        status == 201 or (status == 409 and most_parts > quota_parts)
      }
    }

    // None of them has left anything behind that would hold up the next.
    for name in ["0", "1"] { _ = acme.delete("/files/{name}") }
    expect upload(acme, "0", zeros(quota_parts * part_bytes)).status() == 201
  })
}
