import server/scenarios { TestClient }
import ./samples { noise }
import ./scenes { answer_body, declare, operator, tester_of, upload, upload_public, with_server }

with scenarios

const installer = noise(100)

data Attempt { caller: TestClient, method: Text, path: Text, body: Text = "", status: Int }

test "a request that has a condition changes nothing, and works without it" {
  (header, value) = each(
    ("If-Match", `"x"`),
    ("If-None-Match", "*"),
    ("If-Unmodified-Since", "Fri, 01 Jan 2100 00:00:00 GMT"),
  )

  with_server(() => {
    acme = tester_of("acme")
    _ = (upload(acme, "a", installer), upload_public("a", installer))
    challenge = declare(acme, "b", installer)
    dropped = scenes.path_of(scenes.begin_upload(acme, "dropped", installer))
    begun = scenes.path_of(scenes.begin_upload(acme, "d", "next"))
    attempts = [
      Attempt { caller: acme, method: "PUT", path: "{begun}?offset=0", body: "next", status: 200 },
      Attempt { caller: acme, method: "POST", path: "{begun}/finish", status: 201 },
      Attempt {
        caller: acme,
        method: "POST",
        path: "/uploads",
        body: scenes.declaration("c", installer),
        status: 201,
      },
      Attempt { caller: acme, method: "DELETE", path: dropped, status: 204 },
      Attempt {
        caller: acme,
        method: "POST",
        path: "/challenges/{challenge.text_at("id")}/answer",
        body: answer_body(challenge, installer),
        status: 201,
      },
      Attempt { caller: acme, method: "PUT", path: "/files/a", body: "next", status: 201 },
      Attempt { caller: operator(), method: "PUT", path: "/public/a", body: "next", status: 201 },
      Attempt { caller: acme, method: "DELETE", path: "/files/a", status: 204 },
      Attempt { caller: operator(), method: "DELETE", path: "/public/a", status: 204 },
    ]

    lists = ["/files", "/public", "/uploads"]
    for Attempt { caller, method, path, body, status } in attempts {
      before = lists.map(list => acme.get(list).body)
      refused = caller.with_header(header, value).call(method, path, body)
      expect refused.status() == 400 and refused.text_at("message").contains(header)
      expect lists.map(list => acme.get(list).body) == before
      expect caller.call(method, path, body).status() == status
    }
  })
}
