// What the server does with its disk is what a client could time, so these tests watch that.
import server/scenarios { kill, main_host, start, wait }
import ./samples { noise }
import ./scenes {
  download, operator, skip, stored_files, tester_of, upload, upload_public, with_usual_delay,
}

const installer = noise(5_000)

// Whether nothing is written to the disk, or deleted from it, for that long.
fn is_quiet_for(time: Duration) -> Bool {
  before = main_host().edit_disk(disk => disk.changes_tried)
  wait(time)
  main_host().edit_disk(disk => disk.changes_tried) == before
}

test "nothing follows an upload for half an hour, though another client has the file"
    with scenarios {
  with_usual_delay(() => {
    (acme, bolt) = (tester_of("acme"), tester_of("bolt"))
    _ = upload(acme, "setup.exe", installer)
    wait(2h)

    _ = upload(bolt, "setup.exe", installer)
    expect is_quiet_for(29m)

    kill()
    start([])
    expect stored_files().size == 2
    wait(92m)
    expect stored_files().size == 1 and download(bolt, "setup.exe") == installer
  })
}

test "nothing follows a deletion for half an hour, though no other client has the file"
    with scenarios {
  with_usual_delay(() => {
    bolt = tester_of("bolt")
    if each(true, false) {
      _ = upload(bolt, "setup.exe", installer)
      wait(2h)
    } else {
      // Others may have a claim on this one from the start.
      _ = upload_public("setup.exe", installer)
      _ = skip(bolt, "setup.exe", installer)
      _ = operator().delete("/public/setup.exe")
      wait(5m)  // The store rewrites its journal soon after the first row is removed.
    }

    expect bolt.delete("/files/setup.exe").status() == 204
    expect is_quiet_for(29m)
    wait(32m)
    expect stored_files().is_empty()
  })
}

test "a client can't fill the disk with files that are waiting to be deleted" with scenarios {
  with_usual_delay(() => {
    bolt = tester_of("bolt", quota_bytes: 200)
    for seed in 0..40 {
      expect upload(bolt, "setup.exe", noise(200, seed)).status() == 201
      wait(1m)
      expect stored_files().size == 1
    }
  })
}

test "a file that's uploaded again while it waits to be deleted is kept" with scenarios {
  with_usual_delay(() => {
    (acme, bolt) = (tester_of("acme"), tester_of("bolt"))
    _ = upload(acme, "setup.exe", installer)
    wait(2h)

    _ = upload(bolt, "setup.exe", installer)
    wait(each(0m, 29m, 45m))
    _ = acme.delete("/files/setup.exe")
    wait(3h)
    expect stored_files().size == 1 and download(bolt, "setup.exe") == installer
  })
}
