// Each test plays in two worlds. In one, Acme holds the file that Bolt is about to use, and in the
// other an unrelated one. It fails if Bolt is sent anything different, down to a header or a time.
// Acme acts in both, since any client's write can delay another's by a sync of the disk.
import server/scenarios { TestClient, anonymous, kill, power_loss, start, wait, write_file }
import server/two_worlds
import ./samples { noise, with_byte_changed, zeros }
import ./scenes {
  answer_with, begin_upload, declare, download, files_in, finish, issue_key, open_contract,
  operator, path_of, send_all, send_piece, skip, tester_of, upload, upload_public, with_usual_delay,
}

with scenarios

const installer = noise(20_000, seed: 1)
const unrelated = noise(20_000, seed: 2)

fn use_every_route(tester: TestClient) {
  _ = declare(tester, "setup.exe", installer)
  _ = upload(tester, "setup.exe", installer)
  _ = download(tester, "setup.exe")
  wait(2h)  // The upload is shared by now, if anyone else has it.
  _ = download(tester, "setup.exe")
  failed = declare(tester, "a.exe", installer)
  expect answer_with(tester, failed, unrelated).status() == 403
  expect answer_with(tester, failed, installer).status() == 404
  for name in ["a.exe", "b.exe"] { _ = skip(tester, name, installer) }
  expect upload(tester, "c.exe", installer).text_at("error") == "over_quota"
  for path in ["/usage", "/files", "/files/setup.exe", "/public"] { _ = tester.get(path) }
  for name in ["setup.exe", "a.exe", "b.exe"] { _ = tester.delete("/files/{name}") }
  send_in_pieces(tester)
}

fn send_in_pieces(tester: TestClient) {
  path = path_of(begin_upload(tester, "setup.exe", installer))
  expect finish(tester, path).text_at("error") == "incomplete"
  _ = send_piece(tester, path, 0, unrelated)
  for described in [path, "/uploads"] { _ = tester.get(described) }
  expect finish(tester, path).text_at("error") == "wrong_checksum"
  expect finish(tester, send_all(tester, "setup.exe", installer)).status() == 201
  _ = tester.delete("/files/setup.exe")
  _ = tester.delete(path_of(begin_upload(tester, "setup.exe", installer)))
}

test "a client can't tell that another has the same file" {
  set_time_limit(5m)
  two_worlds.run(with_usual_delay, worlds => {
    (acme, bolt) = (tester_of("acme"), tester_of("bolt", quota_bytes: 3 * installer.size))
    _ = worlds.secretly_either(
      owner: acme,
      outsiders: [bolt, anonymous()],
      () => upload(acme, "setup.exe", installer),
      () => upload(acme, "setup.exe", unrelated),
    )

    wait(1h)
    use_every_route(bolt)
  })
}

// After a scene, each outsider tries every write, which is slow. The test above does that once.
const writes = [
  "POST /clients",
  "DELETE /clients/:client",
  "POST /clients/:client/keys",
  "DELETE /clients/:client/keys/:id",
  "PUT /files/:name",
  "DELETE /files/:name",
  "PUT /public/:name",
  "DELETE /public/:name",
  "POST /challenges",
  "POST /challenges/:id/answer",
  "POST /uploads",
  "PUT /uploads/:id",
  "POST /uploads/:id/finish",
  "DELETE /uploads/:id",
]

test "a client can't tell that another is sending the same file in pieces" {
  set_time_limit(5m)
  two_worlds.run(with_usual_delay, except: writes, scene: worlds => {
    (acme, bolt) = (tester_of("acme"), tester_of("bolt", quota_bytes: 3 * installer.size))
    _ = worlds.secretly_either(
      owner: acme,
      outsiders: [bolt],
      () => acme.get(send_all(acme, "setup.exe", installer)),
      () => acme.get(send_all(acme, "other.exe", unrelated)),
    )

    use_every_route(bolt)
  })
}

test "a range and its tag don't show that the file has been shared" {
  set_time_limit(5m)
  two_worlds.run(with_usual_delay, except: writes, scene: worlds => {
    (acme, bolt) = (tester_of("acme"), tester_of("bolt"))
    _ = worlds.secretly_either(
      owner: acme,
      outsiders: [bolt],
      () => upload(acme, "setup.exe", installer),
      () => upload(acme, "setup.exe", unrelated),
    )

    wait(1h)
    _ = upload(bolt, "setup.exe", installer)
    path = "/files/setup.exe/content"
    tag = bolt.get(path).header("etag")
    wait(2h)

    // This sends no If-Range, since two_worlds never finishes if a request has two headers of its
    // own, even ones that the server ignores. The tag is all that If-Range goes by.
    part = bolt.with_header("Range", "bytes=5000-").get(path)
    expect part.status() == 206 and part.header("etag") == tag
    expect bolt.with_header("Range", "bytes=20000-").get(path).status() == 416
  })
}

type Event = deletes | replaces | ends_contract | fails_challenge | crash | power_cut

// Acme holds `setup.exe` when this begins, and `own.exe`, which is the same in both worlds.
fn bring_about(event: Event, acme: TestClient, acme_id: Str) {
  match event {
    :deletes => expect acme.delete("/files/setup.exe").status() == 204
    :replaces => expect upload(acme, "setup.exe", noise(20_000, seed: 3)).status() == 201
    :ends_contract => expect operator().delete("/clients/{acme_id}").status() == 204
    :fails_challenge => {
      expect answer_with(acme, declare(acme, "setup.exe", noise(100)), unrelated).status() == 403
    }
    :crash | :power_cut => {
      if event is :crash { kill() } else { power_loss() }
      start([])
    }
  }
}

test "a client can't tell, whatever happens to the other's file while its own challenge is open" {
  set_time_limit(5m)
  event = each(Event.all)

  // The later upload becomes a link to the earlier one. The event comes before the two are
  // compared, or soon after that, or long after.
  (is_bolt_first, pause) = each((false, 0m), (false, 61m), (false, 2h), (true, 2h))
  two_worlds.run(with_usual_delay, except: writes, scene: worlds => {
    acme_id = open_contract("acme")
    (acme, bolt) = (issue_key(acme_id, "asha"), tester_of("bolt", quota_bytes: 3 * installer.size))
    if is_bolt_first { _ = upload(bolt, "setup.exe", installer) }
    _ = upload(acme, "own.exe", noise(100))
    wait(1h)
    _ = worlds.secretly_either(
      owner: acme,
      outsiders: [bolt],
      () => upload(acme, "setup.exe", installer),
      () => upload(acme, "setup.exe", unrelated),
    )

    _ = acme.get("/files")
    wait(1h)
    if not is_bolt_first { _ = upload(bolt, "setup.exe", installer) }
    wait(pause)

    (passed, failed) = (declare(bolt, "a.exe", installer), declare(bolt, "b.exe", installer))
    bring_about(event, acme, acme_id)
    expect answer_with(bolt, failed, unrelated).status() == 403
    expect answer_with(bolt, passed, installer).status() == 201
    wait(2h)
    expect download(bolt, "a.exe") == installer

    // Once Bolt's own copies have gone, Acme's mustn't keep a challenge alive.
    orphaned = declare(bolt, "b.exe", installer)
    for name in ["setup.exe", "a.exe"] { _ = bolt.delete("/files/{name}") }
    expect answer_with(bolt, orphaned, installer).status() == 409
    use_every_route(bolt)
  })
}

test "a client can't tell that another has kept a withdrawn public file" {
  set_time_limit(5m)
  two_worlds.run(with_usual_delay, worlds => {
    (acme, bolt) = (tester_of("acme"), tester_of("bolt", quota_bytes: 3 * installer.size))
    _ = upload_public("jdk.msi", installer)
    _ = upload_public("other.msi", unrelated)
    _ = worlds.secretly_either(
      owner: acme,
      outsiders: [bolt],
      () => skip(acme, "kept.msi", installer),
      () => skip(acme, "kept.msi", unrelated),
    )

    (challenge, failed) = (declare(bolt, "jdk.msi", installer), declare(bolt, "jdk.msi", installer))
    _ = operator().delete("/public/jdk.msi")
    expect answer_with(bolt, failed, unrelated).status() == 403
    _ = answer_with(bolt, challenge, installer)
    use_every_route(bolt)
  })
}

test "a challenge's ranges don't give away another client's similar file" {
  set_time_limit(5m)
  build = noise(36 * 4_096)  // A challenge leaves out four of these pages.
  two_worlds.run(with_usual_delay, worlds => {
    (acme, bolt) = (tester_of("acme"), tester_of("bolt"))
    _ = worlds.secretly_either(
      owner: acme,
      outsiders: [bolt],
      () => upload(acme, "build", with_byte_changed(build, 123_456)),
      () => upload(acme, "build", noise(build.size, seed: 2)),
    )

    _ = upload(bolt, "build", build)
    for _ in 0..40 { expect declare(bolt, "again", build).status() == 201 }
    _ = bolt.delete("/files/build")
    send_in_pieces(bolt)
  })
}

test "a client can't tell what damage another has found" {
  set_time_limit(5m)
  two_worlds.run(with_usual_delay, except: writes, scene: worlds => {
    (acme, bolt) = (tester_of("acme"), tester_of("bolt"))
    builds = [installer, unrelated].map(bytes => bytes[..] + zeros(8_192))
    for at, build in builds {
      _ = upload_public("{at}", build)
      for tester in [acme, bolt] { _ = skip(tester, "{at}", build) }
    }

    // No challenge asks for this byte, which is in padding.
    for path, bytes in files_in("data/files") { write_file(path, with_byte_changed(bytes, 28_000)) }
    _ = worlds.secretly_either(
      owner: acme,
      outsiders: [bolt],
      () => acme.get("/files/0/content"),
      () => acme.get("/files/1/content"),
    )

    for build in builds { _ = declare(acme, "again", build) }
    expect skip(bolt, "again", builds[0]).status() == 201
    expect bolt.get("/files/0/content").status() == 500
    _ = upload(acme, "0", builds[0])
    wait(2h)
    expect declare(bolt, "0", builds[0]).text_at("next") == "upload"
  })
}
