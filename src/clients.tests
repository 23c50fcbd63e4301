import server/scenarios { anonymous, kill, start, stored_rows }
import ./scenes { operator, with_server }

with scenarios

test "only an operator opens a contract, and it outlasts a crash" {
  with_server(() => {
    expect anonymous().post("/clients", `{"name":"acme"}`).status() == 401
    expect operator().post("/clients", `{"name":"acme","quota_bytes":-1}`).status() == 400
    _ = scenes.open_contract("acme")

    kill()
    start([])
    listed = operator().get("/clients")
    expect listed.int_at("items.size") == 1 and listed.text_at("items.0.name") == "acme"
  })
}
