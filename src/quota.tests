import tasks
import server/scenarios { becomes_true }
import ./samples { noise }
import ./scenes { operator, tester_of, upload, with_server }

test "at 10,000 files, one can be replaced but none added" {
  expect Usage { files: 9_999, bytes: 0, quota_bytes: 0 }.has_room(0, none)
  expect not Usage { files: 10_000, bytes: 0, quota_bytes: 0 }.has_room(0, none)
  expect Usage { files: 10_000, bytes: 0, quota_bytes: 0 }.has_room(0, replaced: 0)
}

test "each file counts in full, up to the quota's last byte" with scenarios {
  with_server(() => {
    acme = tester_of("acme", quota_bytes: 100)
    for name in ["a", "b"] { expect upload(acme, name, noise(40)).status() == 201 }
    expect upload(acme, "c", noise(21)).text_at("error") == "over_quota"
    expect upload(acme, "b", noise(61)).text_at("error") == "over_quota"
    expect upload(acme, "b", noise(60)).status() == 201
    expect acme.get("/usage").body == `{"files":2,"bytes":100,"quota_bytes":100}`

    _ = acme.delete("/files/a")
    expect acme.get("/usage").body == `{"files":1,"bytes":60,"quota_bytes":100}`
    expect operator().get("/clients").json_at("items.0.usage") == acme.get("/usage").body
  })
}

test "uploads at the same time can't pass the quota between them" with scenarios {
  with_server(() => {
    acme = tester_of("acme", quota_bytes: 100)
    slow = acme.with_slow_body(1s)
    statuses =
      simulate(only: [], () => tasks.map_index(3, i => upload(slow, "{i}", noise(40)).status()))
    expect statuses.sorted() == [201, 201, 409]
    expect acme.get("/usage").int_at("bytes") == 80

    // The refused upload leaves the disk, and the other two share a file.
    expect becomes_true(5m, () => scenes.stored_files().size == 1)
  })
}
