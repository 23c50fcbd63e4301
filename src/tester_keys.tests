import server/scenarios { as_user, count_writes_containing }
import ./scenes { issue_key, open_contract, operator, with_server }

with scenarios

test "a key signs in, but not as an operator, until it's revoked" {
  with_server(() => {
    (acme, bolt) = (open_contract("acme"), open_contract("bolt"))
    asha = issue_key(acme, "asha")
    expect asha.post("/clients/{acme}/keys", `{"tester":"ravi"}`).status() == 403

    listed = operator().get("/clients/{acme}/keys")
    expect listed.int_at("items.size") == 1 and listed.text_at("items.0.tester") == "asha"

    id = listed.text_at("items.0.id")
    expect operator().delete("/clients/{bolt}/keys/{id}").status() == 404
    expect operator().delete("/clients/{acme}/keys/{id}").status() == 204
    expect asha.post("/clients/{acme}/keys", `{"tester":"ravi"}`).status() == 401
  })
}

test "a key needs a contract, and its token is never stored" {
  with_server(() => {
    expect operator().post("/clients/nobody/keys", `{"tester":"asha"}`).status() == 404

    issued = operator().post("/clients/{open_contract("acme")}/keys", `{"tester":"asha rao"}`)
    expect count_writes_containing("asha rao") > 0
    expect count_writes_containing(issued.text_at("token")) == 0
  })
}

test "a client has at most 1,000 keys, which are listed a page at a time" {
  set_time_limit(120s)
  with_server(() => {
    (acme, bolt) = (open_contract("acme"), open_contract("bolt"))
    (keys, new_key) = ("/clients/{acme}/keys", `{"tester":"asha"}`)
    for _ in 0..1_000 { expect operator().post(keys, new_key).status() == 201 }
    refused = operator().post(keys, new_key)
    expect refused.status() == 409 and refused.text_at("error") == "too_many_keys"
    expect operator().post("/clients/{bolt}/keys", new_key).status() == 201

    first = operator().get(keys)
    expect first.int_at("items.size") == 100 and first.json_at("next") != "null"
    all = operator().get("{keys}?limit=1000")
    expect all.int_at("items.size") == 1_000 and all.json_at("next") == "null"
    for limit in [0, 1_001] {
      expect operator().get("{keys}?limit={limit}").status() == 400
    }

    expect operator().delete("{keys}/{first.text_at("items.0.id")}").status() == 204
    expect operator().post(keys, new_key).status() == 201
  })
}
