// Downloads of part of a file, and the tag that makes it safe to resume one.
import server/scenarios { TestClient, kill, start, wait }
import ./samples { checksum, noise, with_byte_changed }
import ./scenes { skip, stored_files, tester_of, upload, with_server }

with scenarios

const path = "/files/a.exe/content"

fn tag_of(tester: TestClient) -> Text { tester.get(path).header("etag") }

test "a file's tag changes with its bytes, and with nothing else" {
  with_server(() => {
    (acme, bolt) = (tester_of("acme"), tester_of("bolt"))
    installer = noise(20_000)
    for tester in [bolt, acme] { _ = upload(tester, "a.exe", installer) }
    tag = tag_of(acme)
    expect tag == "\"{checksum(installer)}\""

    wait(1m)
    expect stored_files().size == 1
    kill()
    start([])
    expect tag_of(acme) == tag
    expect skip(acme, "a.exe", installer).status() == 201 and tag_of(acme) == tag
    expect upload(acme, "a.exe", installer).status() == 201 and tag_of(acme) == tag

    _ = upload(acme, "a.exe", with_byte_changed(installer, 5))
    expect tag_of(acme) != tag
  })
}
