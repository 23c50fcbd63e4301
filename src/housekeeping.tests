// What the server does with its disk is what a client could time, so these tests watch that.
import server/scenarios { kill, main_host, start, wait }
import ./samples { noise }
import ./scenes { download, stored_files, tester_of, upload, with_usual_delay }

const installer = noise(5_000)

// Whether nothing is written to the disk, or deleted from it, for that long.
fn is_quiet_for(time: Duration) -> Bool {
  before = main_host().edit_disk(disk => disk.changes_tried)
  wait(time)
  main_host().edit_disk(disk => disk.changes_tried) == before
}

test "nothing follows an upload for half an hour, though another client has the file"
    with scenarios {
  with_usual_delay(() => {
    (acme, bolt) = (tester_of("acme"), tester_of("bolt"))
    _ = upload(acme, "setup.exe", installer)
    wait(2h)

    _ = upload(bolt, "setup.exe", installer)
    expect is_quiet_for(29m)

    kill()
    start([])
    expect stored_files().size == 2
    wait(92m)
    expect stored_files().size == 1 and download(bolt, "setup.exe") == installer
  })
}
