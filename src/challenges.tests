import server/scenarios { kill, move_clock, start, stored_rows, wait }
import ./samples { checksum, noise, with_byte_changed, zeros }
import ./scenes {
  answer_with, declare, download, issue_key, open_contract, operator, tester_of, upload,
  upload_public, with_server,
}

with scenarios

const installer = noise(20_000)

test "a colleague skips the upload, and keeps the file when the first is deleted" {
  with_server(() => {
    acme = open_contract("acme")
    (asha, ravi) = (issue_key(acme, "asha"), issue_key(acme, "ravi"))
    _ = upload(asha, "first.exe", installer)

    challenge = declare(ravi, "second.exe", installer)
    expect challenge.status() == 201 and challenge.text_at("next") == "answer"
    expect answer_with(asha, challenge, installer).status() == 404
    expect answer_with(ravi, challenge, installer).status() == 201
    expect ravi.get("/usage").int_at("bytes") == 40_000

    _ = asha.delete("/files/first.exe")
    wait(10s)
    expect download(asha, "second.exe") == installer
  })
}

test "a public file can be skipped until it's withdrawn, and is kept after that" {
  with_server(() => {
    (acme, bolt) = (tester_of("acme"), tester_of("bolt"))
    _ = upload_public("jdk.msi", installer)
    expect scenes.skip(acme, "jdk.msi", installer).status() == 201

    too_late = declare(bolt, "jdk.msi", installer)
    _ = operator().delete("/public/jdk.msi")
    wait(10s)
    expect answer_with(bolt, too_late, installer).text_at("error") == "file_gone"
    expect declare(bolt, "jdk.msi", installer).text_at("next") == "upload"
    expect download(acme, "jdk.msi") == installer
  })
}

test "a right answer is granted though a colleague has just uploaded the same file again" {
  with_server(() => {
    acme = open_contract("acme")
    (asha, ravi) = (issue_key(acme, "asha"), issue_key(acme, "ravi"))
    _ = upload(asha, "first.exe", installer)

    challenge = declare(ravi, "second.exe", installer)
    _ = upload(asha, "first.exe", installer)
    expect answer_with(ravi, challenge, installer).status() == 201
    expect download(ravi, "second.exe") == installer
  })
}

test "a file has to be uploaded if it's new, another client's or all padding" {
  with_server(() => {
    (acme, bolt) = (tester_of("acme"), tester_of("bolt"))
    _ = upload(bolt, "setup.exe", installer)
    _ = upload(acme, "blank.img", zeros(20_000))
    _ = upload(acme, "empty", [])
    for bytes in [noise(100), installer, zeros(20_000), zeros(0)] {
      reply = declare(acme, "again", bytes)
      expect reply.status() == 200 and reply.body == `{"next":"upload"}`
    }
  })
}

test "a declaration needs a usable name, the right size, and a checksum in either case" {
  with_server(() => {
    acme = tester_of("acme")
    _ = upload(acme, "setup.exe", installer)
    sum = checksum(installer)
    for (name, digits, size, status) in [
      ("a", sum.upper_ascii(), 20_000, 201),
      ("a", sum, 19_999, 200),
      ("a", sum, -1, 400),
      ("a", sum, 8_589_934_593, 400),
      ("a", "g".repeat(64), 20_000, 400),
      ("a/b", sum, 20_000, 400),
      ("..", sum, 20_000, 400),
    ] {
      body = json.object().put("name", name).put("sha256", digits).put("size", size).finish()
      expect acme.post("/challenges", body).status() == status
    }
  })
}

test "a file of the largest size may be declared" {
  with_server(() => {
    body = `{"name": "a", "size": 8589934592, "sha256": "` + checksum(installer) + `"}`
    expect tester_of("acme", quota_bytes: 1 << 40).post("/challenges", body).body
      == `{"next":"upload"}`
  })
}

test "any name that a declaration may have can be reached by a path" {
  with_server(() => {
    acme = tester_of("acme")
    small = noise(100)
    _ = upload_public("jdk.msi", small)
    expect declare(acme, "..;x", small).status() == 400

    parts = ["", ".", "..", ";", " ", "%2e", "%2f", "?", "#", "é", "\u{fffd}"]
    for first in parts {
      for second in parts {
        name = "{first}{second}"
        challenge = declare(acme, name, small)
        if challenge.status() == 400 { continue }

        _ = answer_with(acme, challenge, small)
        expect download(acme, name.percent_encode()) == small
      }
    }
  })
}

test "a wrong answer grants nothing and uses up the challenge, even across a crash" {
  with_server(() => {
    acme = tester_of("acme")
    _ = upload_public("jdk.msi", installer)
    _ = upload(acme, "jdk.msi", "an older build")
    before = acme.get("/files").body

    challenge = declare(acme, "jdk.msi", installer)
    expect answer_with(acme, challenge, zeros(20_000)).text_at("error") == "wrong_answer"
    kill()
    start([])
    expect answer_with(acme, challenge, installer).status() == 404
    expect acme.get("/files").body == before
  })
}

test "an answer is 64 hex digits in either case, and anything else leaves the challenge open" {
  with_server(() => {
    (acme, build) = (tester_of("acme"), noise(1 << 20))
    _ = upload(acme, "a", build)
    challenge = declare(acme, "b", build)
    path = "/challenges/{challenge.text_at("id")}/answer"
    right = json.parse(scenes.answer_body(challenge, build)).at("sha256").text()
    for (digits, status) in [
      (copy right[..63], 400),
      ("g".repeat(64), 400),
      (right.upper_ascii(), 201),
      (right.upper_ascii(), 404),
    ] {
      expect acme.post(path, json.object().put("sha256", digits).finish()).status() == status
    }

    expect download(acme, "b") == build
  })
}

test "an idempotency key repeats neither an upload's reply nor an answer's" {
  with_server(() => {
    acme = tester_of("acme").with_header("Idempotency-Key", "the-same-each-time")
    (first, second) = (noise(1 << 20), noise(1 << 20, seed: 2))
    for build in [first, second] { expect upload(acme, "a", build).status() == 201 }
    expect download(acme, "a") == second

    challenge = declare(acme, "b", second)
    for status in [201, 404] {
      expect answer_with(acme, challenge, second).status() == status
    }
  })
}

test "of three answers at the same time, only one is judged" {
  with_server(() => {
    acme = tester_of("acme")
    _ = upload_public("jdk.msi", installer)
    challenge = declare(acme, "jdk.msi", installer)
    tried = [zeros(20_000), installer, installer]
    statuses = simulate(
      only: [],
      () => tasks.map_index(3, i => answer_with(acme, challenge, tried[i]).status()),
    )

    is_granted = acme.get("/files/jdk.msi").status() == 200
    expect statuses.sorted() == [if is_granted { 201 } else { 403 }, 404, 404]
  })
}

test "one challenge's answer doesn't pass another with the same ranges" {
  with_server(() => {
    acme = tester_of("acme")
    _ = upload_public("jdk.msi", installer)
    (first, second) = (declare(acme, "a", installer), declare(acme, "a", installer))
    expect first.json_at("ranges") == second.json_at("ranges")

    replayed = scenes.answer_body(first, installer)
    expect acme.post("/challenges/{second.text_at("id")}/answer", replayed).status() == 403
  })
}

test "a stored build that differs by one byte never passes" {
  with_server(() => {
    acme = tester_of("acme")
    build = noise(1 << 20)
    (own, published) = (with_byte_changed(build, 700_000), with_byte_changed(build, 5))
    _ = upload(acme, "build", build)
    _ = upload(acme, "patched", own)
    _ = upload_public("patched", published)
    for _ in 0..5 {
      expect scenes.skip(acme, "again", build).status() == 201
      for rival in [own, published] {
        expect answer_with(acme, declare(acme, "again", build), rival).status() == 403
      }
    }
  })
}

test "a stored build never passes with the help of guessed padding" {
  with_server(() => {
    acme = tester_of("acme")
    (program, padding) = (noise((512 << 10) + each(0, 2_000)), zeros(2 << 20))
    (build, patched) = (program + padding, with_byte_changed(program, 300_000))
    _ = upload(acme, "build", build)
    _ = upload(acme, "patched", patched)
    for _ in 0..10 {
      expect answer_with(acme, declare(acme, "again", build), patched + padding).status() == 403
    }
  })
}

test "a key has at most 100 challenges open, which last five minutes" {
  with_server(() => {
    (acme, bolt) = (tester_of("acme"), tester_of("bolt"))
    small = noise(100)
    _ = upload_public("jdk.msi", small)
    opened = List.filled_by(100, _ => declare(acme, "jdk.msi", small))
    expect declare(acme, "jdk.msi", small).status() == 429
    expect declare(bolt, "jdk.msi", small).status() == 201

    move_clock(4m)
    expect answer_with(acme, opened[0], small).status() == 201
    move_clock(1m)
    expect answer_with(acme, opened[99], small).status() == 404
    wait(30s)
    expect stored_rows("open_challenges").is_empty()
  })
}

test "skipping is held to the quota, both when asking and when answering" {
  with_server(() => {
    acme = tester_of("acme", quota_bytes: 20_000)
    _ = upload_public("jdk.msi", installer)
    challenge = declare(acme, "jdk.msi", installer)
    _ = upload(acme, "note", "x")
    expect declare(acme, "jdk.msi", installer).text_at("error") == "over_quota"
    expect answer_with(acme, challenge, installer).text_at("error") == "over_quota"

    _ = acme.delete("/files/note")
    expect answer_with(acme, challenge, installer).status() == 404
  })
}
