// These tests break each rule in `State.rules` on purpose. The routes never do, so nothing else
// would notice if a rule were weakened.
import settings
import ./housekeeping

with settings.Given = settings.give(housekeeping.Delay { shortest: 0s })

const start = Moment.epoch()

// Its id serves as its checksum too.
fn empty_file(id: Str) -> StoredFile { StoredFile { id, size: 0, sha256: id } }

fn challenge_for(file: Str, expires_at: Moment = start + 5m) -> Challenge {
  Challenge { name: "second", sha256: file, size: 0, answer: "", expires_at }
}

const half_sent = Unfinished {
  name: "a",
  sha256: "a",
  size: 2,
  received: 1,
  expires_at: start + 1s,
}

const just_begun = Unfinished { ..half_sent, received: 0 }

// Acme, Bolt and the public collection each have one file, whose upload has their name. Asha works
// for Acme, and has a challenge open for each of those, whose id is that name too.
fn example() -> State {
  var state = State {}
  for client in ["acme", "bolt"] {
    state.clients.insert(client, Client { name: "a", quota_bytes: 9 })
  }

  for collection in ["acme", "bolt", public_collection] {
    add_entry(edit state, collection, "first", collection)
    state.challenges.insert(("asha", collection), challenge_for(collection))
  }

  state.damage.insert(("acme", "lost", 0), Damage { suspects: Set() })
  state.unfinished.insert(("acme", "live"), half_sent)
  state.unfinished.insert(("bolt", "expired"), Unfinished { ..half_sent, expires_at: start })
  state.keys.insert("asha", TesterKey { client: "acme", tester: "asha", token_hash: "" })
  state.challenges.insert(("asha", "expired"), challenge_for("acme", expires_at: start))
  state.challenges.insert(("ravi", "acme"), challenge_for("acme"))
  state
}

fn add_entry(edit state: State, collection: Str, name: Str, upload: Str) {
  state.uploads.put(upload, Upload { file: empty_file(upload) })
  state.entries.put((collection, name), Entry(upload, empty_file(upload), start))
}

fn is_allowed(user_id: Str, make_edit: fn(edit State)) -> Bool {
  is_allowed_after(example(), user_id, make_edit)
}

// Olga is an operator.
fn is_allowed_after(before: State, user_id: Str, make_edit: fn(edit State)) -> Bool {
  role = if user_id == "olga" { operator_role } else { 0 }
  var after = copy before, tx = saved_state.fake_tx(user_id, start, role)
  make_edit(edit after)
  saved_state.run_rules(before, after, edit tx)
  tx.broken_rule is none
}

test "only an operator changes contracts, keys and public files" {
  user = each("olga", "asha")
  client = Client { name: "a", quota_bytes: 99 }
  expect is_allowed(user, state => state.clients.put("acme", client)) == (user == "olga")
  expect is_allowed(user, state => state.keys.remove("asha")) == (user == "olga")
  expect is_allowed(user, state => state.entries.remove(("public", "first"))) == (user == "olga")
}

test "only a client's own testers change its files" {
  expect is_allowed("asha", state => add_entry(edit state, "acme", "second", "new"))
  expect not is_allowed("asha", state => add_entry(edit state, "bolt", "second", "new"))
  expect not is_allowed(each("asha", "olga", ""), state => state.entries.remove(("bolt", "first")))
}

test "only a client's own testers change its record of damage" {
  (user, client) = (each("asha", "olga", ""), each("acme", "bolt"))
  damage = Damage { suspects: Set() }
  expect is_allowed(user, state => state.damage.put((client, "new", 0), damage))
    == (user == "asha" and client == "acme")
  expect is_allowed(user, state => state.damage.remove(("acme", "lost", 0))) == (user == "asha")
}

test "only a client's own testers change its unfinished uploads, until they expire" {
  (user, client) = (each("asha", "olga", ""), each("acme", "bolt"))
  expect is_allowed(user, state => state.unfinished.put((client, "new"), just_begun))
    == (user == "asha" and client == "acme")
  expect is_allowed(user, state => state.unfinished.remove(("acme", "live"))) == (user == "asha")
  expect is_allowed(user, state => state.unfinished.remove(("bolt", "expired")))
  expect not is_allowed(user, state => state.unfinished.put(("bolt", "expired"), half_sent))
}

test "an unfinished upload begins empty, and only gains bytes" {
  expect not is_allowed("asha", state => state.unfinished.put(("acme", "new"), half_sent))

  whole = Unfinished { ..half_sent, received: 2, expires_at: start + 2s }
  edited = each(
    whole,
    just_begun,
    Unfinished { ..whole, name: "b" },
    Unfinished { ..whole, sha256: "b" },
    Unfinished { ..whole, size: 3 },
  )
  expect is_allowed("asha", state => state.unfinished.put(("acme", "live"), edited))
    == (edited == whole)
}

test "a skip uses up a challenge, for an own or a public file" {
  upload = each("acme", "public", "bolt")
  expect not is_allowed("asha", state => add_entry(edit state, "acme", "second", upload))
  expect (upload != "bolt") == is_allowed("asha", state => {
    state.challenges.remove(("asha", upload))
    add_entry(edit state, "acme", "second", upload)
  })
}

test "the challenge that goes has the skip's key, name and file, and hasn't expired" {
  (challenge, name) = each(
    (("ravi", "acme"), "second"),
    (("asha", "acme"), "third"),
    (("asha", "public"), "second"),
    (("asha", "expired"), "second"),
  )

  expect not is_allowed("asha", state => {
    state.challenges.remove(challenge)
    add_entry(edit state, "acme", name, "acme")
  })
}

test "a skip can't put its challenge's checksum on another file" {
  expect not is_allowed("asha", state => {
    state.challenges.remove(("asha", "public"))
    state.entries.put(("acme", "second"), Entry("acme", empty_file("public"), start))
  })
}

test "a skip keeps its name's copy of the file, unless that's in doubt" {
  (suspect, upload) = (each("good", "acme"), each("good", "acme"))
  file = empty_file("acme")
  var before = example()
  before.uploads.insert("good", Upload { file: StoredFile { ..file, id: "good" } })
  before.entries.insert(("acme", "second"), Entry("good", file, start))
  before.damage.insert(("acme", "acme", 0), Damage { suspects: Set.of([suspect]) })
  expect (upload == "good" or suspect == "good") == is_allowed_after(before, "asha", state => {
    state.challenges.remove(("asha", "acme"))
    state.entries.put(("acme", "second"), Entry(upload, file, start + 1s))
  })
}

test "one challenge earns one entry" {
  expect not is_allowed("asha", state => {
    state.challenges.remove(("asha", "acme"))
    for name in ["second", "third"] { add_entry(edit state, "acme", name, "acme") }
  })
}

test "only a key opens and answers its challenges, and they never change" {
  key = each(("asha", "new"), ("ravi", "new"), ("asha", "acme"))
  expect is_allowed("asha", state => state.challenges.put(key, challenge_for("public")))
    == (key == ("asha", "new"))

  user = each("asha", "olga", "ravi", "")
  expect is_allowed(user, state => state.challenges.remove(("ravi", "acme")))
    == (user == "ravi" or user == "")
}

test "a full upload starts with a file of its own" {
  file = each("new", "bolt")
  expect (file == "new") == is_allowed("asha", state => {
    add_entry(edit state, "acme", "second", "new")
    state.uploads.put("new", Upload { file: empty_file(file) })
  })
}

test "a contract that ends leaves no claims, keys, record of damage or unfinished uploads" {
  (removes_claims, removes_keys) = (each(true, false), each(true, false))
  (removes_damage, removes_unfinished) = (each(true, false), each(true, false))
  removes_all = removes_claims and removes_keys and removes_damage and removes_unfinished
  expect removes_all == is_allowed("olga", state => {
    state.clients.remove("acme")
    if removes_claims { state.entries.remove(("acme", "first")) }
    if removes_keys { state.keys.remove("asha") }
    if removes_damage { state.damage.remove(("acme", "lost", 0)) }
    if removes_unfinished { state.unfinished.remove(("acme", "live")) }
  })
}

test "an upload is kept while anyone has a claim on it" {
  expect is_allowed("asha", state => {
    state.entries.remove(("acme", "first"))
    state.uploads.remove("acme")
  })

  expect not is_allowed("", state => state.uploads.remove("bolt"))
}

test "an upload's size, checksum and survey never change" {
  file = each(
    StoredFile { ..empty_file("acme"), size: 1 },
    StoredFile { ..empty_file("acme"), sha256: "1" },
  )
  expect not is_allowed("", state => state.uploads.put("acme", Upload { file }))
  expect not is_allowed("", state => state.surveys.put("acme", Survey { size: 0, blocks: [] }))
}

test "an upload never moves to another file" {
  file = each("acme", "bolt", "deleted")
  settled = Upload { file: StoredFile { ..empty_file("acme"), id: file }, is_settled: true }
  expect is_allowed("", state => state.uploads.put("acme", settled)) == (file == "acme")
}

test "only a file that no upload has is deleted" {
  file = each("acme", "spare")
  expect is_allowed("", state => state.unused_files.put(file, UnusedFile { delete_at: start }))
    == (file == "spare")
}
