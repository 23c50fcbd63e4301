import tasks
import server/scenarios {
  anonymous, becomes_true, count_files_containing, power_loss, start, stored_rows, wait,
}
import ./samples { checksum, noise }
import ./scenes { download, issue_key, open_contract, operator, tester_of, upload, with_server }

with scenarios

test "a colleague gets back what was uploaded, even after a power loss" {
  with_server(() => {
    acme = open_contract("acme")
    (asha, ravi) = (issue_key(acme, "asha"), issue_key(acme, "ravi"))
    installer = noise(each(0, 1, 100_000))
    saved = upload(asha, "setup.exe", installer)
    expect saved.status() == 201
    expect saved.text_at("sha256") == checksum(installer) and saved.int_at("size") == installer.size

    power_loss()
    start([])
    expect ravi.get("/files/setup.exe").body == saved.body
    expect download(ravi, "setup.exe") == installer
  })
}

test "nobody else reads or changes a client's file" {
  with_server(() => {
    (acme, bolt) = (tester_of("acme"), tester_of("bolt"))
    _ = upload(acme, "setup.exe", "acme's build")

    for (outsider, status) in [(bolt, 404), (operator(), 403), (anonymous(), 401)] {
      expect outsider.get("/files/setup.exe").status() == status
      expect outsider.get("/files/setup.exe/content").status() == status
      for range in ["bytes=0-1", "bytes=99-"] {
        ranged = outsider.with_header("Range", range)
        expect ranged.get("/files/setup.exe/content").status() == status
      }

      expect outsider.delete("/files/setup.exe").status() == status
    }

    expect upload(bolt, "setup.exe", "bolt's build").status() == 201
    expect download(acme, "setup.exe") == "acme's build".bytes
  })
}

test "a file that's replaced or deleted leaves the disk" {
  with_server(() => {
    acme = tester_of("acme")
    _ = upload(acme, "setup.exe", "first build")
    _ = upload(acme, "setup.exe", "second build")
    expect download(acme, "setup.exe") == "second build".bytes
    expect becomes_true(1m, () => count_files_containing("first build") == 0)
    expect count_files_containing("second build") == 1

    expect acme.delete("/files/setup.exe").status() == 204
    expect acme.get("/files/setup.exe").status() == 404
    expect becomes_true(1m, () => count_files_containing("second build") == 0)
    expect stored_rows("surveys").is_empty()
  })
}

test "an upload saves nothing if its key is revoked before it ends" {
  with_server(() => {
    acme = open_contract("acme")
    asha = issue_key(acme, "asha").with_slow_body(10s)
    key = operator().get("/clients/{acme}/keys").text_at("items.0.id")
    (refused, _) = tasks.all(
      () => upload(asha, "setup.exe", noise(10_000)),
      () => {
        wait(2s)
        operator().delete("/clients/{acme}/keys/{key}")
      },
    )

    expect refused.status() == 401
    expect issue_key(acme, "ravi").get("/files/setup.exe").status() == 404
  })
}

test "on either route, an upload under a bad name gets 400, and stores nothing" {
  with_server(() => {
    (sender, folder) = each((0, "/files"), (1, "/public"))
    caller = [tester_of("acme"), operator()][sender]
    for name in ["a%5Cb", "a%3Bb", "a;b", "a".repeat(256)] {
      expect caller.call_with_bytes("PUT", "{folder}/{name}", "build").status() == 400
    }

    expect caller.get(folder).int_at("items.size") == 0 and scenes.stored_files().is_empty()
  })
}

test "describing, downloading, deleting or withdrawing a bad name gets 404" {
  with_server(() => {
    acme = tester_of("acme")
    for name in ["a%5Cb", "a%3Bb", "a".repeat(256)] {
      expect acme.get("/files/{name}").status() == 404
      expect acme.get("/files/{name}/content").status() == 404
      expect acme.delete("/files/{name}").status() == 404
      expect operator().delete("/public/{name}").status() == 404
    }
  })
}

test "files are listed by name, a page at a time" {
  with_server(() => {
    (acme, bolt) = (tester_of("acme"), tester_of("bolt"))
    for name in ["c", "a", "b%20b"] { _ = upload(acme, name, "build") }
    _ = upload(bolt, "d", "build")

    first = acme.get("/files?limit=2")
    expect first.text_at("items.0.name") == "a" and first.text_at("items.1.name") == "b b"

    rest = acme.get("/files?from={first.text_at("next")}")
    expect rest.int_at("items.size") == 1 and rest.text_at("items.0.name") == "c"
    expect rest.json_at("next") == "null"
  })
}

test "an upload that breaks off, or meets a full disk, leaves nothing" {
  with_server(() => {
    acme = tester_of("acme")
    head = scenes.head_of(acme, "PUT /files/a", "content-length: 99")
    _ = scenarios.write("cut short", "{head}only a part", 1s)
    scenarios.close("cut short")
    wait(10s)

    scenarios.set_disk_fault(:full)
    expect upload(acme, "b", noise(10_000)).status() == 507
    scenarios.set_disk_fault(:ok)
    expect acme.get("/usage").int_at("files") == 0 and scenes.stored_files().is_empty()
  })
}
