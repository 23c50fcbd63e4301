// The server against a plain model, which shares no storage and reads no bytes. A challenge stays
// open while other steps run, and may be answered by anyone, with any file, more than once.
import server/scenarios { Reply, TestClient, kill, move_clock, start, wait }
import ./samples { checksum, noise, with_byte_changed, zeros }
import ./scenes { issue_key, open_contract, operator }

with scenarios

// `stamped` differs from `plain` only in a page of padding. So one passes for the other exactly
// when the challenge wasn't made to tell them apart.
type Build = plain | stamped | unrelated

const plain_bytes: List<u8> = noise(4_096) + zeros(4_096) + noise(4_200, seed: 2)

const builds: List<List<u8>> = [
  plain_bytes,
  with_byte_changed(plain_bytes, 5_000),
  noise(9_000, seed: 3),
]

const checksums: List<Text> = builds.map(bytes => checksum(bytes))

fn Build.bytes(self) -> [u8] { builds[Int(self)] }

// There are two clients and two names, so that steps often meet.
type Pick = Int where 0 <= it <= 1

type Action =
  | upload
  | upload_in_pieces
  | leave_unfinished
  | ask
  | skip
  | answer
  | guess
  | answer_for_another
  | delete
  | publish
  | withdraw
  | renew_contract
  | restart
  | pass_three_minutes

data Step { action: Action, client: Pick, name: Pick, build: Build }

// A file is its bytes alone, so it can't matter which upload brought them.
type Files = [Build?; 2]

data Asked {
  reply: Reply,
  name: Pick,
  file: Build,
  stored: List<Build>,
  at_minute: Int,
  is_open: Bool,
}

data Client { id: Text, tester: TestClient, files: Files = [none, none], asked: List<Asked> = [] }

data Model { clients: List<Client>, published: Files = [none, none], minute: Int = 0 }

fn new_client() -> Client {
  id = open_contract("acme")
  Client { id, tester: issue_key(id, "asha") }
}

fn Model.visible_to(self, client: Pick) -> List<Build> {
  @clients[client].files.filter_map(file => file) + @published.filter_map(file => file)
}

fn Model.take_step(edit self, step: Step) {
  Step { action, client, name, build } = step
  tester = @clients[client].tester
  match action {
    :upload => {
      expect scenes.upload(tester, "{name}", build.bytes()).status() == 201
      @clients[client].files[name] = build
    }
    :upload_in_pieces => {
      path = scenes.send_all(tester, "{name}", build.bytes())
      expect scenes.finish(tester, path).status() == 201
      @clients[client].files[name] = build
    }
    :leave_unfinished => _ = scenes.send_all(tester, "{name}", build.bytes())
    :ask => _ = @ask(client, name, build)
    :skip => if @ask(client, name, build) {
      @answer(client, @clients[client].asked.size - 1, build)
    }
    // These take the latest challenge or the one before it.
    :answer | :guess => if Size.of(@clients[client].asked.size - 1 - name) is some(at) {
      right = @clients[client].asked[at].file
      @answer(client, at, if action is :answer { right } else { build })
    }
    :answer_for_another => if @clients[1 - client].asked.last() is some(asked) {
      expect scenes.answer_with(tester, asked.reply, asked.file.bytes()).status() == 404
    }
    :delete => {
      was_there = @clients[client].files[name].take() is not none
      expect tester.delete("/files/{name}").status() == if was_there { 204 } else { 404 }
    }
    :publish => {
      expect scenes.upload_public("{name}", build.bytes()).status() == 201
      @published[name] = build
    }
    :withdraw => {
      was_there = @published[name].take() is not none
      expect operator().delete("/public/{name}").status() == if was_there { 204 } else { 404 }
    }
    :renew_contract => {
      expect operator().delete("/clients/{@clients[client].id}").status() == 204
      var asked = copy @clients[client].asked
      for edit challenge in asked { challenge.is_open = false }
      @clients[client] = Client { ..new_client(), asked }
    }
    :restart => {
      kill()
      start([])
    }
    :pass_three_minutes => {
      move_clock(3m)
      @minute += 3
    }
  }
}

// Returns whether there's a challenge to answer.
fn Model.ask(edit self, client: Pick, name: Pick, build: Build) -> Bool {
  reply = scenes.declare(@clients[client].tester, "{name}", build.bytes())
  stored = @visible_to(client)
  expect reply.text_at("next") == if stored.has(build) { "answer" } else { "upload" }
  if not stored.has(build) { return false }

  @clients[client].asked.push(Asked {
    reply,
    name,
    file: build,
    stored,
    at_minute: @minute,
    is_open: true,
  })

  true
}

fn Model.answer(edit self, client: Pick, at: Size, held: Build) {
  asked = @clients[client].asked[at]
  is_lookalike = held != :unrelated and asked.file != :unrelated
  passes = held == asked.file or (is_lookalike and not asked.stored.has(held))
  expected = if not asked.is_open or @minute - asked.at_minute >= 5 {
    404
  } else if not passes {
    403
  } else if not @visible_to(client).has(asked.file) {
    409
  } else {
    201
  }

  expect scenes.answer_with(@clients[client].tester, asked.reply, held.bytes()).status() == expected
  if expected == 201 { @clients[client].files[asked.name] = asked.file }
  @clients[client].asked[at].is_open = false
}

fn Model.check_files(self) {
  for Client { tester, files, .. } in @clients {
    held = files.filter_map(file => file)
    expect tester.get("/usage").int_at("bytes") == held.sum(build => build.bytes().size)

    listed = tester.get("/files")
    expect listed.int_at("items.size") == held.size
    for at, build in held {
      expect listed.text_at("items.{at}.sha256") == checksums[Int(build)]
    }

    for name, file in files {
      build = file else continue
      expect scenes.download(tester, "{name}") == build.bytes()

      // Whatever the name has had meanwhile, the plain build's tag resumes that build alone.
      resuming = tester.with_header("If-Range", "\"{checksums[0]}\"")
      rest = resuming.with_header("Range", "bytes=4500-").get("/files/{name}/content")
      (status, first) = if build is :plain { (206, 4_500) } else { (200, 0) }
      expect rest.status() == status and rest.bytes() == build.bytes()[first..]
    }
  }
}

fn check_steps(steps: [Step], delay: Duration = 0s) {
  scenes.with_delay(delay, () => {
    var model = Model { clients: [new_client(), new_client()] }
    for step in steps {
      model.take_step(step)
      model.check_files()
    }

    // Every challenge gets a last, right answer, after all that has happened since it was asked.
    for client in 0..2 {
      for at, asked in copy model.clients[client].asked { model.answer(client, at, asked.file) }
    }

    for Client { tester, .. } in model.clients {
      left = tester.get("/uploads")
      for at in 0..left.int_at("items.size") {
        expect tester.delete("/uploads/{left.text_at("items.{at}.id")}").status() == 204
      }
    }

    // In the end, the disk has one copy of each build that anyone holds.
    wait(delay * 4 + 10s)
    model.check_files()
    wanted = Set.of(model.visible_to(0) + model.visible_to(1))
    expect scenes.stored_files().size == wanted.size
  })
}

fn step_of(action: Action, client: Pick = 0, name: Pick = 0, build: Build = :plain) -> Step {
  Step { action, client, name, build }
}

test "the server agrees with a model that shares nothing" (
  steps: [Step; 24],
  housekeeping_waits: Bool,
) {
  set_time_limit(5m)
  check_steps(steps, delay: if housekeeping_waits { 2m } else { 0s })
}

test "it agrees whatever comes between a challenge and its answer" {
  set_time_limit(5m)
  check_steps([
    step_of(:upload, client: 1),
    step_of(each(Action.upload, :publish)),
    step_of(:ask, name: 1),
    step_of(each(Action.all), client: each(0, 1)),
  ])
}

test "it agrees on which lookalike passes" {
  set_time_limit(5m)
  stored = each(step_of(:upload, 0, 1), step_of(:upload, 1, 1), step_of(:publish, 0, 1))
  (store, ask) = (Step { ..stored, build: :stamped }, step_of(:ask))
  (first, second) = each((store, ask), (ask, store))
  check_steps([step_of(:upload), first, second, step_of(:guess, build: :stamped)])
}
