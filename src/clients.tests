import tasks
import server/scenarios { anonymous, becomes_true, kill, start, stored_rows, wait }
import ./samples { noise }
import ./scenes {
  answer_with, declare, download, issue_key, operator, skip, stored_files, tester_of, upload,
  upload_public, with_server,
}

with scenarios

test "only an operator opens a contract, and it outlasts a crash" {
  with_server(() => {
    expect anonymous().post("/clients", `{"name":"acme"}`).status() == 401
    expect operator().post("/clients", `{"name":"acme","quota_bytes":-1}`).status() == 400
    _ = scenes.open_contract("acme")

    kill()
    start([])
    listed = operator().get("/clients")
    expect listed.int_at("items.size") == 1 and listed.text_at("items.0.name") == "acme"
  })
}

test "ending a contract removes that client's claims, and nobody else's" {
  with_server(() => {
    client = scenes.open_contract("acme")
    (acme, bolt) = (issue_key(client, "asha"), tester_of("bolt"))
    (common, published) = (noise(5_000, seed: 1), noise(5_000, seed: 2))
    _ = upload(acme, "secret.exe", "acme's own build")
    _ = upload_public("jdk.msi", published)
    for tester in [acme, bolt] {
      _ = upload(tester, "common.exe", common)
      _ = skip(tester, "jdk.msi", published)
      wait(10s)
    }

    open = declare(acme, "late.msi", published)
    expect stored_files().size == 3
    expect acme.delete("/clients/{client}").status() == 403
    expect operator().delete("/clients/{client}").status() == 204
    expect answer_with(acme, open, published).status() == 401
    expect acme.get("/files").status() == 401

    wait(10s)
    expect stored_files().size == 2
    expect stored_rows("entries").size == 3 and stored_rows("surveys").size == 2
    expect download(bolt, "common.exe") == common and download(bolt, "jdk.msi") == published

    // A new contract under the same name starts with nothing.
    expect declare(tester_of("acme"), "common.exe", common).text_at("next") == "upload"
  })
}

test "the public collection isn't a contract that can be ended" {
  with_server(() => { expect operator().delete("/clients/public").status() == 404 })
}

test "an upload or an answer that races the end of its contract leaves no claim" {
  with_server(() => {
    client = scenes.open_contract("acme")
    acme = issue_key(client, "asha")
    _ = upload_public("jdk.msi", noise(100))
    challenge = declare(acme, "jdk.msi", noise(100))
    _ = simulate(
      only: [],
      () => tasks.all(
        () => upload(acme, "setup.exe", noise(200)),
        () => answer_with(acme, challenge, noise(100)),
        () => operator().delete("/clients/{client}"),
      ),
    )

    expect stored_rows("entries").size == 1
    expect becomes_true(5m, () => stored_files().size == 1)
  })
}
