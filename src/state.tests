// These tests break each rule in `State.rules` on purpose. The routes never do, so nothing else
// would notice if a rule were weakened.

const empty_file = StoredFile { id: "1", size: 0, sha256: "" }

// Acme, Bolt and the public collection each have one file, whose upload has their name. Asha works
// for Acme, and has a challenge open.
fn example() -> State {
  var state = State {}
  for client in ["acme", "bolt"] {
    state.clients.insert(client, Client { name: "a", quota_bytes: 9 })
  }

  for collection in ["acme", "bolt", public_collection] {
    add_entry(edit state, collection, "first", collection)
  }

  now = Moment.epoch()
  state.keys.insert("asha", TesterKey { client: "acme", tester: "asha", token_hash: "" })
  state.challenges.insert(("asha", "1"), Challenge {
    name: "a",
    upload: "",
    answer: "",
    expires_at: now,
  })

  state
}

fn add_entry(edit state: State, collection: Str, name: Str, upload: Str) {
  state.uploads.put(upload, Upload { file: empty_file })
  state.entries.put((collection, name), Entry(upload, empty_file, Moment.epoch()))
}

// Olga is an operator.
fn is_allowed(user_id: Str, make_edit: fn(edit State)) -> Bool {
  role = if user_id == "olga" { operator_role } else { 0 }
  before = example()
  var after = copy before, tx = saved_state.fake_tx(user_id, Moment.epoch(), role)
  make_edit(edit after)
  saved_state.run_rules(before, after, edit tx)
  tx.broken_rule is none
}

test "only an operator changes contracts, keys and public files" {
  user = each("olga", "asha")
  client = Client { name: "a", quota_bytes: 99 }
  expect is_allowed(user, state => state.clients.put("acme", client)) == (user == "olga")
  expect is_allowed(user, state => state.keys.remove("asha")) == (user == "olga")
  expect is_allowed(user, state => state.entries.remove(("public", "first"))) == (user == "olga")
}

test "only a client's own testers change its files" {
  expect is_allowed("asha", state => add_entry(edit state, "acme", "second", "new"))
  expect not is_allowed("asha", state => add_entry(edit state, "bolt", "second", "new"))
  expect not is_allowed(each("asha", "olga", ""), state => state.entries.remove(("bolt", "first")))
}

test "a skip uses up a challenge, for an own or a public file" {
  upload = each("acme", "public", "bolt")
  expect not is_allowed("asha", state => add_entry(edit state, "acme", "second", upload))
  expect (upload != "bolt") == is_allowed("asha", state => {
    state.challenges.remove(("asha", "1"))
    add_entry(edit state, "acme", "second", upload)
  })
}

test "a contract that ends leaves no claims and no keys" {
  (removes_claims, removes_keys) = (each(true, false), each(true, false))
  expect (removes_claims and removes_keys) == is_allowed("olga", state => {
    state.clients.remove("acme")
    if removes_claims { state.entries.remove(("acme", "first")) }
    if removes_keys { state.keys.remove("asha") }
  })
}

test "an upload is kept while anyone has a claim on it" {
  expect is_allowed("asha", state => {
    state.entries.remove(("acme", "first"))
    state.uploads.remove("acme")
  })

  expect not is_allowed("", state => state.uploads.remove("bolt"))
}
