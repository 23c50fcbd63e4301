// A request that's under way while a colleague changes the client's files.
import tasks
import server/scenarios
import ./samples { noise, with_byte_changed }
import ./scenes { declare, download, issue_key, open_contract, upload, with_server }

with scenarios

const installer = noise(600_000)

test "a challenge is made though a similar file is deleted meanwhile" {
  with_server(() => {
    acme = open_contract("acme")
    (asha, ravi) = (issue_key(acme, "asha"), issue_key(acme, "ravi"))
    _ = upload(asha, "setup.exe", installer)
    _ = upload(asha, "nightly.exe", with_byte_changed(installer, 5))
    (asked, _) = simulate(
      only: [],
      () => tasks.all(
        () => declare(ravi, "again.exe", installer),
        () => asha.delete("/files/nightly.exe"),
      ),
    )

    expect asked.status() == 201
  })
}

test "a download ends though the same file is uploaded again meanwhile" {
  with_server(() => {
    acme = open_contract("acme")
    (asha, ravi) = (issue_key(acme, "asha"), issue_key(acme, "ravi"))
    _ = upload(asha, "setup.exe", installer)
    (got, _) = simulate(
      only: [],
      () => tasks.all(
        () => download(ravi, "setup.exe"),
        () => upload(asha, "setup.exe", installer),
      ),
    )

    expect got == installer
  })
}
