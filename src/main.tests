// Tests of the whole server that find every route by themselves.
import server/access_test { Customer }
import server/request_search
import server/scenarios
import ./scenes { declare, issue_key, open_contract, operator, upload, with_server }

with scenarios

fn set_up_customer(name: Str) -> Customer {
  client = open_contract(name)
  spare = issue_key(client, "{name}-spare")
  spare_key = operator().get("/clients/{client}/keys").text_at("items.0.id")
  tester = issue_key(client, name)
  build = "The installer that {name} has built, which its competitors mustn't see."
  _ = upload(tester, "{name}.exe", build)
  _ = scenes.skip(tester, "{name}-again.exe", build)
  _ = declare(tester, "{name}-later.exe", build)
  begun = scenes.path_of(scenes.begin_upload(tester, "{name}-begun.exe", build))
  _ = scenes.send_piece(tester, begun, 0, build[..10])
  _ = scenes.finish(tester, scenes.send_all(tester, "{name}-finished.exe", build))
  _ = scenes.send_all(tester, "{name}-sent.exe", build)
  _ = scenes.upload_public("jdk.msi", "An installer that anyone may have.")
  Customer {
    people: [tester],
    staff: [operator()],
    staff_only: ["/clients/*", "/public/:name"],
    leavers: [(spare, operator().new_request("DELETE", "/clients/{client}/keys/{spare_key}", ""))],
  }
}

test "each route keeps clients apart" {
  set_time_limit(5m)
  access_test.run(with_server, set_up_customer)
}

test "no sequence of requests breaks a rule" (seed: request_search.Seed) {
  request_search.run(with_server, seed, set_up_customer)
}
