// Each error that the system can give for opening or reading a file, wherever one is needed.
import system { FsError }
import server/scenarios { main_host, wait }
import ./samples { noise }
import ./scenes {
  declare, download, finish, send_all, stored_files, tester_of, upload, with_server,
}

with scenarios

const installer = noise(5_000)

// These say that the server is short of something, or is stopping, and nothing about the file.
const passing: List<FsError> = [:too_many, :busy, :full, :canceled]

fn fail_next_use(reason: FsError) {
  if each(true, false) {
    Disk.open.answer_next(:failed(reason))
  } else {
    Disk.read_at.answer_next(:failed(reason))
  }
}

test "a file that can't be opened or read counts as missing, unless the cause is passing" {
  set_time_limit(5m)
  (reason, is_download) = (each(FsError.all), each(true, false))
  with_server(() => {
    acme = tester_of("acme")
    _ = upload(acme, "a", installer)
    wait(10s)

    fail_next_use(reason)
    if is_download {
      expect acme.get("/files/a/content").status() >= 500
      expect declare(acme, "a", installer).status() == if passing.has(reason) { 201 } else { 200 }
    } else if passing.has(reason) {
      expect declare(acme, "a", installer).status() >= 500
    } else {
      expect declare(acme, "a", installer).body == `{"next":"upload"}`
    }
  })
}

test "a finish drops an upload that can't be read, unless the cause is passing or a disk error" {
  set_time_limit(5m)
  reason = each(FsError.all)
  with_server(() => {
    acme = tester_of("acme")
    path = send_all(acme, "a", installer)
    wait(10s)

    Disk.read_at.answer_next(:failed(reason))
    if passing.has(reason) or reason is :other {
      expect finish(acme, path).status() >= 500 and finish(acme, path).status() == 201
    } else {
      expect finish(acme, path).status() == 422 and acme.get(path).status() == 404
    }
  })
}

test "later uploads are shared, and the server starts, though an earlier one can't be opened" {
  with_server(() => {
    (acme, bolt) = (tester_of("acme"), tester_of("bolt"))
    _ = upload(acme, "a", installer)
    wait(10s)
    blocked = stored_files()
    main_host().edit_disk(disk => disk.denied = blocked)

    for name in ["b", "c", "d"] { _ = upload(bolt, name, installer) }
    wait(10s)
    expect stored_files().size == 2 and download(bolt, "d") == installer

    scenarios.kill()
    scenarios.start([])
    expect download(bolt, "d") == installer
  })
}

test "an upload that meets disk errors can be shared meanwhile, and tries again when they stop" {
  with_server(() => {
    acme = tester_of("acme")
    _ = upload(acme, "a", installer)
    wait(10s)

    _ = upload(acme, "b", installer)
    for _ in 0..6 { Fs.stat_path.answer_next(:failed(:other)) }
    wait(10s)
    expect stored_files().size == 2
    expect scenarios.stored_rows("uploads").all(row => row.value.contains(`"is_settled":true`))
    expect scenarios.becomes_true(15m, () => stored_files().size == 1)
  })
}
