// Requests that have a condition, an encoding or a Content-Range, which the server can't honor.
import server/scenarios { TestClient, wait }
import ./samples { noise }
import ./scenes {
  answer_body, declare, download, operator, tester_of, upload, upload_public, with_server,
}

with scenarios

const installer = noise(100)

data Attempt { caller: TestClient, method: Text, path: Text, body: Text = "", status: Int }

test "a request that has a condition changes nothing, and works without it" {
  (header, value) = each(
    ("If-Match", `"x"`),
    ("If-None-Match", "*"),
    ("If-Unmodified-Since", "Fri, 01 Jan 2100 00:00:00 GMT"),
  )

  with_server(() => {
    acme = tester_of("acme")
    _ = (upload(acme, "a", installer), upload_public("a", installer))
    challenge = declare(acme, "b", installer)
    dropped = scenes.path_of(scenes.begin_upload(acme, "dropped", installer))
    begun = scenes.path_of(scenes.begin_upload(acme, "d", "next"))
    attempts = [
      Attempt { caller: acme, method: "PUT", path: "{begun}?offset=0", body: "next", status: 200 },
      Attempt { caller: acme, method: "POST", path: "{begun}/finish", status: 201 },
      Attempt {
        caller: acme,
        method: "POST",
        path: "/uploads",
        body: scenes.declaration("c", installer),
        status: 201,
      },
      Attempt { caller: acme, method: "DELETE", path: dropped, status: 204 },
      Attempt {
        caller: acme,
        method: "POST",
        path: "/challenges/{challenge.text_at("id")}/answer",
        body: answer_body(challenge, installer),
        status: 201,
      },
      Attempt { caller: acme, method: "PUT", path: "/files/a", body: "next", status: 201 },
      Attempt { caller: operator(), method: "PUT", path: "/public/a", body: "next", status: 201 },
      Attempt { caller: acme, method: "DELETE", path: "/files/a", status: 204 },
      Attempt { caller: operator(), method: "DELETE", path: "/public/a", status: 204 },
    ]

    lists = ["/files", "/public", "/uploads"]
    for Attempt { caller, method, path, body, status } in attempts {
      before = lists.map(list => acme.get(list).body)
      refused = caller.with_header(header, value).call(method, path, body)
      expect refused.status() == 400 and refused.text_at("message").contains(header)
      expect lists.map(list => acme.get(list).body) == before
      expect caller.call(method, path, body).status() == status
    }
  })
}

test "a resumed upload doesn't replace a file with its tail" {
  with_server(() => {
    acme = tester_of("acme")
    build = noise(1_000)
    _ = upload(acme, "setup.exe", build)

    resuming = acme.with_header("content-range", "bytes 400-999/1000")
    expect upload(resuming, "setup.exe", build[400..]).status() == 400
    expect download(acme, "setup.exe") == build
  })
}

test "on either route, a part of a file is saved only if it's the whole" {
  with_server(() => {
    (sender, path) = each((0, "/files/a"), (1, "/public/a"))
    caller = [tester_of("acme"), operator()][sender]
    build = noise(3)
    for from in 0..3 {
      for to in from + 1..=3 {
        for total in ["3", "*"] {
          part = caller.with_header("content-range", "bytes {from}-{to - 1}/{total}")
          reply = part.call_with_bytes("PUT", path, build[from..to])
          expect reply.status() == if to - from == 3 and total == "3" { 201 } else { 400 }
        }
      }
    }
  })
}

test "an upload with a condition or an encoding is refused, and replaces nothing" {
  with_server(() => {
    acme = tester_of("acme")
    (first, second) = (noise(4 << 20), noise(4 << 20, seed: 2))
    _ = upload(acme, "a.exe", first)
    for (header, value) in [
      ("If-None-Match", "*"),
      ("If-Match", `"x"`),
      ("Content-Encoding", "gzip"),
    ] {
      expect upload(acme.with_header(header, value), "a.exe", second).status() == 400
    }

    expect download(acme, "a.exe") == first
    expect upload(acme.with_header("Content-Encoding", "identity"), "a.exe", second).status() == 201

    publisher = operator().with_header("If-None-Match", "*")
    expect publisher.call_with_bytes("PUT", "/public/p.exe", first).status() == 400
    expect acme.get("/public").int_at("items.size") == 0
  })
}

test "on either route, an upload does all that its headers ask, or names one and changes nothing" {
  with_server(() => {
    (sender, folder) = each((0, "/files"), (1, "/public"))
    caller = [tester_of("acme"), operator()][sender]
    _ = caller.call_with_bytes("PUT", "{folder}/old", "first build")
    values: List<List<Text>> = [
      ["*"],
      [`W/"x", "y"`],
      [""],
      ["gzip"],
      ["identity"],
      ["IDENTITY"],
      ["identity, br"],
      ["identity", "gzip"],
      ["gzip", "identity"],
    ]

    for header in ["If-Match", "If-None-Match", "If-Unmodified-Since", "Content-Encoding"] {
      for lines in values {
        for name in ["old", "new"] {
          wait(10s)
          before = (caller.get(folder).body, scenes.stored_files())

          // A TestClient would leave out an empty header.
          asked = lines.map(line => "{header}: {line}\r\n").join("")
          head = scenes.head_of(caller, "PUT {folder}/{name}", "{asked}content-length: 4")
          reply = scenarios.write("upload", "{head}next", 1s)[0]
          scenarios.close("upload")
          if header == "Content-Encoding" and lines.all(line => line.lower_ascii() == "identity") {
            expect reply.status() == 201
          } else {
            expect reply.status() == 400
            expect reply.text_at("message").lower_ascii().contains(header.lower_ascii())
            expect (caller.get(folder).body, scenes.stored_files()) == before
          }
        }
      }
    }
  })
}
