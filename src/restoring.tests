// Restoring the store alone, and putting a newer one back, when two clients have the same file.
import io
import server/scenarios { TestClient, kill, main_host, start, wait }
import ./samples { noise }
import ./scenes { download, replace_store, store_files, tester_of, upload, with_delay }

with scenarios

const installer = noise(5_000)
const delay = 3s

fn finish_housekeeping() { wait(14s) }

fn copy_store() -> Map<Text, List<u8>> {
  kill()
  files = store_files()
  start([])
  files
}

// Follows README.md's steps for putting a store back, and returns the one that was there.
fn start_with(store: Map<Text, List<u8>>) -> Map<Text, List<u8>> {
  kill()
  replaced = store_files()
  replace_store(store)
  main_host().run_function(() => {
    io.make_folders("data/set-aside")
    for name in io.list_names("data/set-aside") {
      io.rename("data/set-aside/{name}", "data/files/{name}")
    }
  })

  start([])
  replaced
}

// Acme has had the installer as "a" for some time when the scene begins.
fn with_acme_and_bolt(scene: fn(TestClient, TestClient)) {
  with_delay(delay, () => {
    (acme, bolt) = (tester_of("acme"), tester_of("bolt"))
    _ = upload(acme, "a", installer)
    finish_housekeeping()
    scene(acme, bolt)
  })
}

test "a store from before an upload was shared still has its bytes" {
  with_acme_and_bolt((acme, bolt) => {
    _ = upload(bolt, "b", installer)
    older = copy_store()
    finish_housekeeping()
    _ = start_with(older)
    finish_housekeeping()
    expect download(bolt, "b") == installer and download(acme, "a") == installer

    expect acme.delete("/files/a").status() == 204
    finish_housekeeping()
    expect download(bolt, "b") == installer
  })
}

test "a deletion under an older store doesn't take a newer upload's bytes" {
  with_acme_and_bolt((acme, bolt) => {
    older = copy_store()
    _ = upload(bolt, "b", installer)
    finish_housekeeping()
    newer = start_with(older)
    expect acme.delete("/files/a").status() == 204
    finish_housekeeping()

    _ = start_with(newer)
    finish_housekeeping()
    expect download(bolt, "b") == installer
  })
}

test "an upload that an older store shares keeps its bytes when the newer one deletes the other" {
  with_acme_and_bolt((acme, bolt) => {
    _ = upload(bolt, "b", installer)
    older = copy_store()
    expect acme.delete("/files/a").status() == 204
    newer = start_with(older)
    finish_housekeeping()

    _ = start_with(newer)
    finish_housekeeping()
    expect download(bolt, "b") == installer
  })
}
