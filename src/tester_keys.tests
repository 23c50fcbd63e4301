import server/scenarios { as_user, count_writes_containing }
import ./scenes { issue_key, open_contract, operator, with_server }

with scenarios

test "a key signs in, but not as an operator, until it's revoked" {
  with_server(() => {
    (acme, bolt) = (open_contract("acme"), open_contract("bolt"))
    asha = issue_key(acme, "asha")
    expect asha.post("/clients/{acme}/keys", `{"tester":"ravi"}`).status() == 403

    listed = operator().get("/clients/{acme}/keys")
    expect listed.int_at("items.size") == 1 and listed.text_at("items.0.tester") == "asha"

    id = listed.text_at("items.0.id")
    expect operator().delete("/clients/{bolt}/keys/{id}").status() == 404
    expect operator().delete("/clients/{acme}/keys/{id}").status() == 204
    expect asha.post("/clients/{acme}/keys", `{"tester":"ravi"}`).status() == 401
  })
}

test "a key needs a contract, and its token is never stored" {
  with_server(() => {
    expect operator().post("/clients/nobody/keys", `{"tester":"asha"}`).status() == 404

    issued = operator().post("/clients/{open_contract("acme")}/keys", `{"tester":"asha rao"}`)
    expect count_writes_containing("asha rao") > 0
    expect count_writes_containing(issued.text_at("token")) == 0
  })
}
