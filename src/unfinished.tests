// Beginning, listing and dropping uploads, and their limits.
import tasks
import server/scenarios { Reply, TestClient, anonymous, stored_rows, wait }
import ./samples { checksum, noise }
import ./scenes {
  begin_upload, issue_key, open_contract, operator, path_of, skip, tester_of, upload, with_server,
}

with scenarios

const installer = noise(60)

fn begin_as(tester: TestClient, name: Str, sha256: Str, size: Int) -> Reply {
  body = json.object().put("name", name).put("sha256", sha256).put("size", size)
  tester.post("/uploads", body.finish())
}

test "a colleague who begins the same name, checksum and size gets the same upload" {
  with_server(() => {
    acme = open_contract("acme")
    (asha, ravi) = (issue_key(acme, "asha"), issue_key(acme, "ravi"))
    sum = checksum(installer)
    begun = begin_upload(asha, "a", installer)
    expect begun.status() == 201 and begun.int_at("received") == 0
    expect (begun.text_at("name"), begun.text_at("sha256"), begun.int_at("size")) == ("a", sum, 60)
    expect begun.is_time_near("expires_at", after: 168h)

    wait(1h)
    again = begin_as(ravi, "a", sum.upper_ascii(), 60)
    expect again.status() == 200 and again.body == begun.body
    expect ravi.get(path_of(begun)).body == begun.body
    for (name, sha256, size) in [("b", sum, 60), ("a", checksum("other"), 60), ("a", sum, 61)] {
      expect begin_as(ravi, name, sha256, size).status() == 201
    }

    expect ravi.delete(path_of(begun)).status() == 204
    expect asha.get(path_of(begun)).status() == 404 and asha.delete(path_of(begun)).status() == 404
  })
}

test "a bad value gets 400, and a file that wouldn't fit 409" {
  with_server(() => {
    acme = tester_of("acme", quota_bytes: 8 << 30)
    sum = checksum(installer)
    for (name, sha256, size) in [("a/b", sum, 1), ("a", sum, -1), ("a", sum, (8 << 30) + 1)] {
      expect begin_as(acme, name, sha256, size).status() == 400
    }

    expect begin_as(acme, "a", "abc", 1).status() == 400
    _ = upload(acme, "a", installer)
    expect begin_as(acme, "b", sum, 8 << 30).text_at("error") == "over_quota"
    expect begin_as(acme, "a", sum, 8 << 30).status() == 201
  })
}

test "nobody else sees or drops a client's upload" {
  with_server(() => {
    (acme, bolt) = (tester_of("acme"), tester_of("bolt"))
    path = path_of(begin_upload(acme, "a", installer))
    for (outsider, status) in [(bolt, 404), (operator(), 403), (anonymous(), 401)] {
      expect outsider.get(path).status() == status and outsider.delete(path).status() == status
    }

    expect operator().get("/uploads").status() == 403
    expect begin_upload(operator(), "a", installer).status() == 403
    expect bolt.get("/uploads").body == `{"items":[],"next":null}`
    expect begin_upload(bolt, "a", installer).status() == 201 and acme.get(path).status() == 200
  })
}

test "a client has at most 100 uploads, which are listed a page at a time" {
  with_server(() => {
    acme = tester_of("acme")
    ids = List
      .filled_by(100, name => begin_upload(acme, "{name}", installer).text_at("id"))
      .sorted()
    refused = begin_upload(acme.with_timeout(1s), "100", installer)
    expect refused.status() == 429 and refused.text_at("error") == "too_many_uploads"
    expect begin_upload(acme, "99", installer).status() == 200
    expect begin_as(acme, "100", checksum(installer), 2 << 30).text_at("error") == "over_quota"

    first = acme.get("/uploads?limit=99")
    rest = acme.get("/uploads?from={first.text_at("next")}")
    expect List.filled_by(99, at => first.text_at("items.{at}.id")) == ids[..99]
    expect rest.body == "\{\"items\":[{acme.get("/uploads/{ids[99]}").body}],\"next\":null}"

    _ = acme.delete("/uploads/{ids[0]}")
    expect begin_upload(acme, "100", installer).status() == 201
  })
}

test "uploads that begin together stay within the quota, and hold up no upload or skip" {
  with_server(() => {
    acme = tester_of("acme", quota_bytes: 120)
    names = ["a", "b", "c", "a"]
    replies =
      simulate(only: [], () => tasks.map(names, name => begin_upload(acme, name, installer)))
    expect replies.count(reply => reply.status() == 201) == 2
    expect acme.get("/uploads").int_at("items.size") == 2
    expect begin_upload(acme, "d", "1").status() == 429

    expect upload(acme.with_timeout(1s), "a", installer).status() == 201
    expect skip(acme.with_timeout(1s), "b", installer).status() == 201
  })
}

test "an upload goes after seven days, or with its contract" {
  with_server(() => {
    client = open_contract("acme", quota_bytes: installer.size)
    acme = issue_key(client, "asha")
    path = path_of(begin_upload(acme, "a", installer))
    scenarios.move_clock(168h - 1s)
    expect acme.get(path).status() == 200

    // It has gone even while the store can't remove it.
    scenarios.set_disk_fault(:full)
    wait(2s)
    expect acme.get(path).status() == 404 and acme.get("/uploads").int_at("items.size") == 0
    scenarios.set_disk_fault(:ok)
    wait(1m)
    expect stored_rows("unfinished").is_empty()

    expect begin_upload(acme, "a", installer).status() == 201
    expect operator().delete("/clients/{client}").status() == 204
    expect stored_rows("unfinished").is_empty()
  })
}
