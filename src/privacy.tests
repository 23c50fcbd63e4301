// Each test plays in two worlds. In one, Acme holds the file that Bolt is about to use, and in the
// other an unrelated one. It fails if Bolt is sent anything different, down to a header or a time.
// Acme acts in both, since any client's write can delay another's by a sync of the disk.
import server/scenarios { TestClient, anonymous, wait }
import server/two_worlds
import ./samples { noise, with_byte_changed }
import ./scenes {
  answer_with, declare, download, operator, skip, tester_of, upload, upload_public,
  with_usual_delay,
}

with scenarios

const installer = noise(20_000, seed: 1)
const unrelated = noise(20_000, seed: 2)

fn use_every_route(tester: TestClient) {
  _ = declare(tester, "setup.exe", installer)
  _ = upload(tester, "setup.exe", installer)
  _ = download(tester, "setup.exe")
  wait(2h)  // The upload is shared by now, if anyone else has it.
  _ = download(tester, "setup.exe")
  for name in ["a.exe", "b.exe"] { _ = skip(tester, name, installer) }
  expect upload(tester, "c.exe", installer).text_at("error") == "over_quota"
  for path in ["/usage", "/files", "/files/setup.exe", "/public"] { _ = tester.get(path) }
  for name in ["setup.exe", "a.exe", "b.exe"] { _ = tester.delete("/files/{name}") }
}

test "a client can't tell that another has the same file" {
  set_time_limit(5m)
  two_worlds.run(with_usual_delay, worlds => {
    (acme, bolt) = (tester_of("acme"), tester_of("bolt", quota_bytes: 3 * installer.size))
    _ = worlds.secretly_either(
      owner: acme,
      outsiders: [bolt, anonymous()],
      () => upload(acme, "setup.exe", installer),
      () => upload(acme, "setup.exe", unrelated),
    )

    wait(1h)
    use_every_route(bolt)
  })
}

test "a client can't tell that another has kept a withdrawn public file" {
  set_time_limit(5m)
  two_worlds.run(with_usual_delay, worlds => {
    (acme, bolt) = (tester_of("acme"), tester_of("bolt", quota_bytes: 3 * installer.size))
    _ = upload_public("jdk.msi", installer)
    _ = upload_public("other.msi", unrelated)
    _ = worlds.secretly_either(
      owner: acme,
      outsiders: [bolt],
      () => skip(acme, "kept.msi", installer),
      () => skip(acme, "kept.msi", unrelated),
    )

    challenge = declare(bolt, "jdk.msi", installer)
    _ = operator().delete("/public/jdk.msi")
    _ = answer_with(bolt, challenge, installer)
    use_every_route(bolt)
  })
}

test "a challenge's ranges don't give away another client's similar file" {
  set_time_limit(5m)
  build = noise(36 * 4_096)  // A challenge leaves out four of these pages.
  two_worlds.run(with_usual_delay, worlds => {
    (acme, bolt) = (tester_of("acme"), tester_of("bolt"))
    _ = worlds.secretly_either(
      owner: acme,
      outsiders: [bolt],
      () => upload(acme, "build", with_byte_changed(build, 123_456)),
      () => upload(acme, "build", noise(build.size, seed: 2)),
    )

    _ = upload(bolt, "build", build)
    for _ in 0..40 { expect declare(bolt, "again", build).status() == 201 }
    _ = bolt.delete("/files/build")
  })
}
