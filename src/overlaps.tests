// A request that's under way while a colleague changes the client's files.
import tasks
import server/scenarios { TestClient }
import ./samples { noise, with_byte_changed }
import ./scenes {
  declare, download, issue_key, open_contract, operator, skip, upload, upload_public, with_server,
  with_usual_delay,
}

with scenarios

const installer = noise(600_000)

test "a challenge is made though a similar file is deleted meanwhile" {
  with_server(() => {
    acme = open_contract("acme")
    (asha, ravi) = (issue_key(acme, "asha"), issue_key(acme, "ravi"))
    _ = upload(asha, "setup.exe", installer)
    _ = upload(asha, "nightly.exe", with_byte_changed(installer, 5))
    (asked, _) = simulate(
      only: [],
      () => tasks.all(
        () => declare(ravi, "again.exe", installer),
        () => asha.delete("/files/nightly.exe"),
      ),
    )

    expect asked.status() == 201
  })
}

test "a download ends though the same file is uploaded again meanwhile" {
  with_server(() => {
    acme = open_contract("acme")
    (asha, ravi) = (issue_key(acme, "asha"), issue_key(acme, "ravi"))
    _ = upload(asha, "setup.exe", installer)
    (got, _) = simulate(
      only: [],
      () => tasks.all(
        () => download(ravi, "setup.exe"),
        () => upload(asha, "setup.exe", installer),
      ),
    )

    expect got == installer
  })
}

// None of these takes the installer away from the name setup.exe.
type Change =
  | upload_again
  | skip_again
  | delete_copy
  | delete_similar
  | replace_similar
  | withdraw_similar

fn make(change: Change, tester: TestClient) {
  match change {
    :upload_again => expect upload(tester, "setup.exe", installer).status() == 201
    :skip_again => expect skip(tester, "setup.exe", installer).status() == 201
    :delete_copy => expect tester.delete("/files/copy.exe").status() == 204
    :delete_similar => expect tester.delete("/files/nightly.exe").status() == 204
    :replace_similar => expect upload(tester, "nightly.exe", "withdrawn").status() == 201
    :withdraw_similar => expect operator().delete("/public/beta.exe").status() == 204
  }
}

test "a download or a skip goes through beside any change that leaves its file there" {
  set_time_limit(5m)
  (change, is_download) = (each(Change.all), each(true, false))
  with_usual_delay(() => {
    acme = open_contract("acme")
    (asha, ravi) = (issue_key(acme, "asha"), issue_key(acme, "ravi"))
    for name in ["setup.exe", "copy.exe"] { _ = upload(asha, name, installer) }
    _ = upload(asha, "nightly.exe", with_byte_changed(installer, 5))
    _ = upload_public("beta.exe", with_byte_changed(installer, 300_000))
    _ = simulate(
      only: [],
      () => tasks.all(
        () => make(change, asha),
        () => if is_download {
          expect download(ravi, "setup.exe") == installer
        } else {
          expect skip(ravi, "again.exe", installer).status() == 201
        },
      ),
    )
  })
}

test "if its file is replaced, a download has no mix of the two, and an ask still gets a next step" {
  set_time_limit(5m)
  is_download = each(true, false)
  with_usual_delay(() => {
    acme = open_contract("acme")
    (asha, ravi) = (issue_key(acme, "asha"), issue_key(acme, "ravi"))
    next_build = with_byte_changed(with_byte_changed(installer, 5), 550_000)
    _ = upload(asha, "setup.exe", installer)
    (_, reply) = simulate(
      only: [],
      () => tasks.all(
        () => upload(asha, "setup.exe", next_build),
        () => if is_download {
          ravi.get("/files/setup.exe/content")
        } else {
          declare(ravi, "again.exe", installer)
        },
      ),
    )

    if not is_download {
      expect reply.status() is 200 | 201
    } else if reply.end is :status(200) {
      expect reply.bytes() == installer or reply.bytes() == next_build
    } else {
      expect reply.end is :truncated
    }
  })
}
