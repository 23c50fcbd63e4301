// Sending pieces, and what becomes of their bytes on the disk.
import tasks
import server/scenarios {
  TestClient, becomes_true, count_files_containing, kill, main_host, power_loss, start, wait,
}
import ./samples { noise, zeros }
import ./scenes {
  begin_upload, files_in, head_of, issue_key, open_contract, operator, path_of, send_piece,
  stored_files, tester_of, with_server,
}

with scenarios

const installer = noise(10_000)

fn head_of_piece(tester: TestClient, path: Str, offset: Int, framing: Str) -> Text {
  head_of(tester, "PUT {path}?offset={offset}", framing)
}

test "a piece counts only if it's at the end of what was received, and within the size" {
  (offset, length) = (each(-1, 0, 3, 4, 5, 11), each(0, 1, 6, 7))
  gives_length = each(true, false)
  with_server(() => {
    acme = tester_of("acme")
    path = path_of(begin_upload(acme, "a", "aaaabbbbbb"))
    expect send_piece(acme, path, 0, "aaaa").int_at("received") == 4

    body = "b".repeat(length)
    chunks = if length == 0 { "0\r\n\r\n" } else { "{length}\r\n{body}\r\n0\r\n\r\n" }
    request = if gives_length {
      head_of_piece(acme, path, offset, "content-length: {length}") + body
    } else {
      head_of_piece(acme, path, offset, "transfer-encoding: chunked") + chunks
    }

    reply = scenarios.write("piece", request, 1s)[0]
    if offset != 4 {
      expect reply.status() == 409 and reply.text_at("error") == "wrong_offset"
    } else if length == 0 or length == 7 {
      expect reply.status() == 400
    } else {
      expect reply.status() == 200 and reply.body == acme.get(path).body
    }

    kept = if reply.status() == 200 { "aaaa{body}" } else { "aaaa" }
    expect acme.get(path).int_at("received") == kept.size
    expect files_in("data/files").values() == [kept.into_bytes()]
  })
}

test "a piece is refused if it's too large, is encoded, has no offset or isn't the caller's" {
  with_server(() => {
    acme = tester_of("acme")
    path = path_of(begin_upload(acme, "a", installer))
    too_large = head_of_piece(acme, path, 5, "content-length: {(64 << 20) + 1}")
    expect scenarios.write("piece", too_large, 1s)[0].status() == 413
    expect send_piece(acme.with_header("content-encoding", "gzip"), path, 0, "a").status() == 400
    expect acme.call_with_bytes("PUT", path, "a").status() == 400
    expect send_piece(tester_of("bolt"), path, 0, "a").status() == 404
    expect send_piece(operator(), path, 0, "a").status() == 403
    expect stored_files().is_empty()

    plain = acme.with_header("content-encoding", "identity")
    expect send_piece(plain, path, 0, "a").int_at("received") == 1
  })
}

test "of several pieces for one offset, just one counts, and its bytes are kept" {
  with_server(() => {
    acme = tester_of("acme")
    path = path_of(begin_upload(acme, "a", installer))
    rivals = [noise(3_000, seed: 2), noise(5_000, seed: 3), noise(4_000, seed: 4)]
    statuses = simulate(only: [], () => {
      tasks.map(rivals, piece => send_piece(acme, path, 0, piece).status())
    })

    expect statuses.sorted() == [200, 409, 409]
    winner = rivals[statuses.find(200) else panic("one piece counts")]
    expect acme.get(path).int_at("received") == winner.size
    expect files_in("data/files").values() == [winner]
  })
}

test "a piece doesn't count if its key is revoked before it has all arrived" {
  with_server(() => {
    acme = open_contract("acme")
    asha = issue_key(acme, "asha")
    key = operator().get("/clients/{acme}/keys").text_at("items.0.id")
    path = path_of(begin_upload(asha, "a", installer))
    _ = scenarios.write("piece", head_of_piece(asha, path, 0, "content-length: 2") + "x", 1s)
    _ = operator().delete("/clients/{acme}/keys/{key}")
    expect scenarios.write("piece", "x", 1s)[0].status() == 401
    expect issue_key(acme, "ravi").get(path).int_at("received") == 0
  })
}

test "a piece puts off the upload's expiry, unless it's refused" {
  scenes.with_lifetime(4s, () => {
    acme = tester_of("acme")
    build = noise(4 << 20)
    path = path_of(begin_upload(acme, "a.exe", build))
    wait(3s)
    expect send_piece(acme, path, 0, build[..1 << 20]).status() == 200
    wait(3s)
    expect acme.get(path).status() == 200 and send_piece(acme, path, 0, "x").status() == 409
    wait(2s)
    expect acme.get(path).status() == 404

    again = begin_upload(acme, "a.exe", build)
    expect again.status() == 201 and path_of(again) != path and again.int_at("received") == 0
  })
}

type Ending = dropped | expired | contract_ended
type Sequel = piece_goes_on | piece_stalls | crash

test "an upload's bytes leave the disk when it ends, even with a piece on its way" {
  (ending, sequel) = (each(Ending.all), each(Sequel.all))
  scenes.with_usual_delay(() => {
    client = open_contract("acme")
    acme = issue_key(client, "asha")
    path = path_of(begin_upload(acme, "a", zeros(1 << 20)))
    _ = send_piece(acme, path, 0, "secret")
    head = head_of_piece(acme, path, 6, "content-length: 600000")
    _ = scenarios.write("piece", head + "secret".repeat(99_999), 1s)

    // This counts the piece's file, which has no name.
    expect count_files_containing("secret") == 2

    // The crash finds the deletion still waiting.
    if sequel is :crash { main_host().edit_disk(disk => disk.denied = ["data/files"]) }
    match ending {
      :dropped => expect acme.delete(path).status() == 204
      :expired => scenarios.move_clock(168h)
      :contract_ended => expect operator().delete("/clients/{client}").status() == 204
    }

    match sequel {
      :piece_goes_on => expect scenarios.write("piece", "s", 1s)[0].status() == 404
      :piece_stalls => {}
      :crash => {
        wait(5s)
        kill()
        main_host().edit_disk(disk => disk.denied = [])
        start([])
      }
    }

    expect becomes_true(1m, () => count_files_containing("secret") == 0)
    expect stored_files().is_empty() and files_in("data/set-aside").is_empty()
  })
}

test "a first piece that races the upload's end leaves nothing" {
  with_server(() => {
    acme = tester_of("acme")
    path = path_of(begin_upload(acme, "a", installer))
    simulate(only: [], () => {
      _ = tasks.all(() => send_piece(acme, path, 0, installer), () => acme.delete(path))
      wait(3s)
    })

    expect stored_files().is_empty()
  })
}

test "an upload can be dropped to make room on a full disk" {
  with_server(() => {
    acme = tester_of("acme")
    path = path_of(begin_upload(acme, "a", installer))
    _ = send_piece(acme, path, 0, installer[..5_000])
    main_host().edit_disk(disk => disk.free_bytes = 0)
    expect send_piece(acme, path, 5_000, installer[5_000..]).status() == 507
    expect acme.get(path).int_at("received") == 5_000
    expect acme.delete(path).status() == 204
    expect becomes_true(1m, () => stored_files().is_empty())
  })
}

test "whatever fails, a piece counts whole or not at all, and what was received stays" {
  set_time_limit(5m)
  with_server(() => {
    acme = tester_of("acme")
    path = path_of(begin_upload(acme, "a", installer))
    from = each(0, 1_000)
    if from > 0 { _ = send_piece(acme, path, 0, installer[..from]) }
    reply = simulate(() => send_piece(acme, path, from, installer[from..9_000]))
    wait(10s)  // A piece that arrived whole may still count after its connection has broken.

    received = acme.get(path).int_at("received")
    expect received == 9_000 or (received == from and reply.end is not :status(200))
    expect send_piece(acme, path, received, installer[received..]).status() == 200

    power_loss()
    start([])
    expect acme.get(path).int_at("received") == installer.size
    expect files_in("data/files").values() == [installer]
    expect files_in("data/set-aside").is_empty()
  })
}
