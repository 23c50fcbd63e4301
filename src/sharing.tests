import server/scenarios { becomes_true, kill, read_file_bytes, start, wait, write_file }
import ./samples { noise }
import ./scenes { download, stored_files, tester_of, upload, with_server, with_usual_delay }
import ./storage

with scenarios

test "clients' uploads share one stored file, until the last of them is deleted" {
  with_server(() => {
    testers = ["acme", "bolt", "cora"].map(name => tester_of(name))
    installer = noise(5_000)
    simulate(only: [], () => {
      _ = tasks.map_index(3, i => upload(testers[i], "setup.exe", installer))
      wait(10s)
    })

    for tester in testers {
      expect stored_files().size == 1
      expect download(tester, "setup.exe") == installer
      _ = tester.delete("/files/setup.exe")
      wait(10s)
    }

    expect stored_files().is_empty()
  })
}

// Nobody knows two files with one SHA-256, so this makes a pair by damaging a stored file.
test "files with one checksum aren't shared if a single byte differs" {
  with_server(() => {
    (acme, bolt, cora) = (tester_of("acme"), tester_of("bolt"), tester_of("cora"))
    installer = noise(5_000)
    _ = upload(acme, "setup.exe", installer)
    write_file(stored_files()[0], samples.with_byte_changed(installer, 2_500))
    expect acme.get("/files/setup.exe/content").status() == 500

    for tester in [bolt, cora] {
      _ = upload(tester, "setup.exe", installer)
      wait(1m)
      expect stored_files().size == 2
      expect download(tester, "setup.exe") == installer
    }
  })
}

test "an upload keeps its bytes when the file that it matches is deleted at the same time" {
  with_server(() => {
    (acme, bolt) = (tester_of("acme"), tester_of("bolt"))
    installer = noise(5_000)
    _ = upload(acme, "setup.exe", installer)
    wait(10s)

    simulate(only: [], () => {
      _ = upload(bolt, "setup.exe", installer)
      _ = tasks.all(
        () => acme.delete("/files/setup.exe"),
        () => { expect download(bolt, "setup.exe") == installer },
      )
      wait(10s)
    })

    expect download(bolt, "setup.exe") == installer
    expect stored_files().size == 1
  })
}

test "whatever fails, an acknowledged upload is kept, and ends up shared" {
  set_time_limit(5m)
  with_server(() => {
    (acme, bolt) = (tester_of("acme"), tester_of("bolt"))
    installer = noise(5_000)
    _ = upload(acme, "setup.exe", installer)
    reply = simulate(() => {
      sent = upload(bolt, "setup.exe", installer)
      wait(3s)
      sent
    })

    if reply.end is not :status(201) { expect upload(bolt, "setup.exe", installer).status() == 201 }

    // A request that panics leaves its file behind, which the next start takes away.
    kill()
    start([])
    expect becomes_true(15m, () => stored_files().size == 1)
    for tester in [acme, bolt] { expect download(tester, "setup.exe") == installer }
  })
}

test "an upload is read through twice, whether or not anyone else has it" {
  with_usual_delay(() => {
    (acme, bolt) = (tester_of("acme"), tester_of("bolt"))
    size = 2 * storage.chunk_bytes + 5_000
    _ = upload(acme, "setup.exe", samples.zeros(each(size, 100)))
    wait(2h)

    _ = upload(bolt, "setup.exe", samples.zeros(size))
    before = Disk.read_at.calls.size
    wait(2h)
    reads =
      Disk.read_at.calls[before..].map(call => if call.result is some(:ok(n)) { n } else { 0 })

    // The store makes a few small reads of its own.
    expect reads.filter(bytes => bytes >= 5_000).sum() == 2 * size
  })
}

test "an upload keeps its own bytes if the disk refuses a link" {
  with_server(() => {
    scenarios.main_host().edit_disk(disk => disk.supports_links = false)
    testers = ["acme", "bolt"].map(name => tester_of(name))
    installer = noise(5_000)
    for tester in testers { _ = upload(tester, "setup.exe", installer) }
    wait(1m)
    expect stored_files().size == 2
    for tester in testers { expect download(tester, "setup.exe") == installer }
  })
}
