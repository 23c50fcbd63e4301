// Finishing an upload that was sent in pieces.
import tasks
import server/scenarios { becomes_true, kill, main_host, remove_file, start, wait, write_file }
import ./samples { checksum, noise, with_byte_changed }
import ./scenes {
  begin_upload, declare, download, files_in, finish, open_contract, operator, path_of, send_all,
  send_piece, skip, stored_files, tester_of, upload, with_server,
}

with scenarios

const installer = noise(10_000)

test "an upload is no file until it's finished, and then it replaces one" {
  build = noise(each(0, 10_000, 600_000))
  with_server(() => {
    acme = tester_of("acme")
    _ = upload(acme, "a", "earlier")
    before = (acme.get("/files").body, acme.get("/usage").body)
    path = send_all(acme, "a", build)
    expect (acme.get("/files").body, acme.get("/usage").body) == before
    expect download(acme, "a") == "earlier".bytes
    expect declare(acme, "b", build).text_at("next") == "upload"
    expect finish(tester_of("bolt"), path).status() == 404
      and finish(operator(), path).status() == 403

    finished = finish(acme, path)
    expect finished.status() == 201 and finished.body == acme.get("/files/a").body
    expect finished.text_at("sha256") == checksum(build) and download(acme, "a") == build
    expect acme.get(path).status() == 404 and finish(acme, path).status() == 404
    if not build.is_empty() { expect skip(acme, "b", build).status() == 201 }
    expect becomes_true(1m, () => files_in("data/files").values() == [build])
  })
}

type Harm = changed | cut_short | removed

test "an upload is dropped if its bytes were damaged on the disk, before or after the last piece" {
  (harm, sent_first) = (each(Harm.all), each(5_000, installer.size))
  with_server(() => {
    acme = tester_of("acme")
    path = path_of(begin_upload(acme, "a", installer))
    _ = send_piece(acme, path, 0, installer[..sent_first])
    partial = stored_files()[0]
    match harm {
      :changed => write_file(partial, with_byte_changed(installer[..sent_first], 100))
      :cut_short => write_file(partial, installer[..100])
      :removed => remove_file(partial)
    }

    if sent_first < installer.size {
      expect finish(acme, path).text_at("error") == "incomplete"
      expect send_piece(acme, path, sent_first, installer[sent_first..]).status() == 200
    }

    refused = finish(acme, path)
    expect refused.status() == 422 and refused.text_at("error") == "wrong_checksum"
    expect acme.get(path).status() == 404 and acme.get("/files/a").status() == 404
    expect becomes_true(1m, () => stored_files().is_empty())
  })
}

test "of several finishes at once, just one makes the file" {
  with_server(() => {
    acme = tester_of("acme")
    path = send_all(acme, "a", installer)
    statuses = simulate(only: [], () => tasks.map_index(3, _ => finish(acme, path).status()))
    expect statuses.sorted() == [201, 404, 404] and download(acme, "a") == installer
  })
}

test "an upload that no longer fits is found again and takes pieces, but is finished only with room" {
  with_server(() => {
    (acme, build) = (tester_of("acme", quota_bytes: 1 << 20), noise(1 << 20))
    begun = begin_upload(acme, "a", build)
    expect upload(acme, "b", noise(1 << 20, seed: 2)).status() == 201
    wait(2s)
    again = begin_upload(acme, "a", build)
    expect again.status() == 200 and again.body == begun.body

    path = path_of(begun)
    added = send_piece(acme.with_header("Content-Range", "bytes 5-9/10"), path, 0, build)
    expect added.status() == 200 and added.int_at("received") == 1_048_576

    refused = finish(acme, path)
    expect refused.status() == 409 and refused.text_at("error") == "over_quota"
    _ = acme.delete("/files/b")
    expect finish(acme, path).status() == 201 and download(acme, "a") == build
  })
}

test "a finish and an upload at the same time can't pass the quota between them" {
  with_server(() => {
    acme = tester_of("acme", quota_bytes: installer.size)
    path = send_all(acme, "a", installer)
    (finished, uploaded) = simulate(only: [], () => {
      tasks.all(() => finish(acme, path).status(), () => upload(acme, "b", "1").status())
    })

    expect (finished, uploaded) is (201, 409) | (409, 201)
    expect acme.get(path).status() == if finished == 201 { 404 } else { 200 }
  })
}

test "a finish that races a drop or the contract's end makes a whole file, or leaves nothing" {
  ends_contract = each(true, false)
  with_server(() => {
    client = open_contract("acme")
    acme = scenes.issue_key(client, "asha")
    path = send_all(acme, "a", installer)
    (finished, ended) = simulate(
      only: [],
      () => tasks.all(
        () => finish(acme, path).status(),
        () => if ends_contract {
          operator().delete("/clients/{client}")
        } else {
          acme.delete(path)
        },
      ),
    )

    if not ends_contract { expect (finished, ended.status()) is (201, 404) | (404, 204) }
    kept: List<List<u8>> = if ended.status() == 204 { [] } else { [installer] }
    expect becomes_true(1m, () => files_in("data/files").values() == kept)
  })
}

test "an upload stays if the disk has no room to finish it" {
  with_server(() => {
    acme = tester_of("acme")
    path = send_all(acme, "a", installer)
    main_host().edit_disk(disk => disk.free_bytes = 5_000)
    expect finish(acme, path).status() == 507
    main_host().edit_disk(disk => disk.free_bytes = 1 << 30)
    expect finish(acme, path).status() == 201
  })
}

test "whatever fails in a finish, either the file is there or the upload can still be finished" {
  set_time_limit(5m)
  with_server(() => {
    acme = tester_of("acme")
    path = send_all(acme, "a", installer)
    reply = simulate(() => {
      sent = finish(acme, path)
      wait(2s)
      sent
    })

    wait(10s)  // A finish goes on after its connection has broken.
    if acme.get("/files/a").status() == 404 {
      expect reply.end is not :status(201) and finish(acme, path).status() == 201
    }

    kill()
    start([])
    expect acme.get(path).status() == 404 and download(acme, "a") == installer
    expect files_in("data/files").values() == [installer]
  })
}
