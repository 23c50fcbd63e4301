// Tests of the whole server: two that find every route by themselves, and a plain model.
import server/access_test { Customer }
import server/request_search
import server/scenarios { kill, start, wait }
import ./samples { noise }
import ./scenes { declare, issue_key, open_contract, operator, upload, with_server }

with scenarios

fn set_up_customer(name: Str) -> Customer {
  client = open_contract(name)
  spare = issue_key(client, "{name}-spare")
  spare_key = operator().get("/clients/{client}/keys").text_at("items.0.id")
  tester = issue_key(client, name)
  build = "The installer that {name} has built, which its competitors mustn't see."
  _ = upload(tester, "{name}.exe", build)
  _ = scenes.skip(tester, "{name}-again.exe", build)
  _ = declare(tester, "{name}-later.exe", build)
  _ = scenes.upload_public("jdk.msi", "An installer that anyone may have.")
  Customer {
    people: [tester],
    staff: [operator()],
    staff_only: ["/clients/*", "/public/:name"],
    leavers: [(spare, operator().new_request("DELETE", "/clients/{client}/keys/{spare_key}", ""))],
  }
}

test "each route keeps clients apart" {
  set_time_limit(5m)
  access_test.run(with_server, set_up_customer)
}

test "no sequence of requests breaks a rule" (seed: request_search.Seed) {
  request_search.run(with_server, seed, set_up_customer)
}

// There are two clients, two names and two files, so that steps often meet.
type Pick = Int where 0 <= it <= 1
type Action = upload | skip | guess | delete | publish | withdraw | renew_contract | restart
data Step { action: Action, client: Pick, name: Pick, file: Pick }

// Which file each name stands for.
type Names = Map<Int, Int>

test "the server agrees with a model that shares nothing" (steps: [Step; 24]) {
  set_time_limit(5m)
  with_server(() => {
    builds = [noise(200, seed: 1), noise(200, seed: 2)]
    var contracts = [open_contract("acme"), open_contract("bolt")]
    var testers = contracts.map(client => issue_key(client, "asha"))
    var own = [Names(), Names()], published = Names()
    for step in steps {
      Step { action, client, name, file } = step
      tester = testers[client]
      match action {
        :upload => {
          _ = upload(tester, "{name}", builds[file])
          own[client][name] = file
        }
        :skip | :guess => {
          challenge = declare(tester, "{name}", builds[file])
          may_skip = own[client].values().has(file) or published.values().has(file)
          expect challenge.text_at("next") == if may_skip { "answer" } else { "upload" }
          if may_skip {
            _ = scenes.answer_with(
              tester,
              challenge,
              builds[if action is :skip { file } else { 1 - file }],
            )
            if action is :skip { own[client][name] = file }
          }
        }
        :delete => {
          _ = tester.delete("/files/{name}")
          _ = own[client].swap_remove(name)
        }
        :publish => {
          _ = scenes.upload_public("{name}", builds[file])
          published[name] = file
        }
        :withdraw => {
          _ = operator().delete("/public/{name}")
          _ = published.swap_remove(name)
        }
        :renew_contract => {
          _ = operator().delete("/clients/{contracts[client]}")
          contracts[client] = open_contract("cora")
          testers[client] = issue_key(contracts[client], "asha")
          own[client] = Names()
        }
        :restart => {
          kill()
          start([])
        }
      }

      for at, names in own {
        expect testers[at].get("/usage").int_at("bytes") == 200 * names.size
        for held, build in names {
          expect scenes.download(testers[at], "{held}") == builds[build]
        }
      }
    }

    // In the end, the disk has one copy of each file that anyone holds.
    wait(10s)
    wanted = Set.of(own[0].values() + own[1].values() + published.values())
    expect scenes.stored_files().size == wanted.size
  })
}
