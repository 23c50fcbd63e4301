// The server against a plain model of one installer, whose stored copies are damaged at any step.
import io
import tasks
import server/scenarios { Reply, TestClient, kill, start, wait, write_file }
import ./samples { noise, with_byte_changed, zeros }
import ./scenes {
  answer_with, declare, download, files_in, issue_key, open_contract, operator, stored_files,
  tester_of, upload, upload_public, with_delay, with_server,
}

with scenarios

// A challenge asks for all of this but its page of padding, so it misses a change there.
const installer: List<u8> = noise(4_096) + zeros(4_096) + noise(4_200, seed: 2)

type Harm = changed | cut_short | removed

fn damage_every_copy(harm: Harm) {
  match harm {
    :changed => for path, bytes in files_in("data/files") {
      if bytes == installer { write_file(path, with_byte_changed(bytes, 5_000)) }
    }
    :cut_short => for path, bytes in files_in("data/files") { write_file(path, bytes[..100]) }

    // `files_in` has only one of a shared copy's names, and sharing may add one meanwhile.
    :removed => scenarios.main_host().run_function(() => {
      while io.list_names("data/files").first() is some(name) {
        io.remove("data/files/{name}", durable: false)
      }
    })
  }
}

type Pick = Int where 0 <= it <= 1
type Name = Int where 0 <= it <= 2

type Action =
  | upload
  | upload_in_pieces
  | send
  | ask
  | answer
  | download
  | delete
  | publish
  | withdraw
  | damage
  | restart

data Step { action: Action, client: Pick = 0, name: Name = 0, harm: Harm = :changed }

// Each full upload makes a copy, and they're numbered from 1. The client has no more use for the
// first `doubted` of them, which were there when its download failed.
data Client {
  tester: TestClient,
  files: [Int?; 3] = [none, none, none],
  must_upload: Bool = false,
  doubted: Int = 0,
  asked: (Reply, Name)? = none,
}

// The first `broken` copies are damaged, and the first `unreadable` of those have bytes missing.
data Model {
  clients: List<Client>,
  published: Int? = none,
  copies: Int = 0,
  broken: Int = 0,
  unreadable: Int = 0,
}

// The copy that a skip under that name gets. No other client has any part in it.
fn Model.source_for(self, client: Client, name: Name) -> Int? {
  if client.must_upload { return none }

  visible = ([client.files[name]][..] + client.files + [@published]).filter_map(file => file)
  visible.first_where(number => number > client.doubted)
}

fn Model.take_step(edit self, step: Step) {
  Step { action, client, name, harm } = step
  tester = @clients[client].tester
  match action {
    :upload | :upload_in_pieces => {
      saved = if action is :upload {
        upload(tester, "{name}", installer)
      } else {
        scenes.finish(tester, scenes.send_all(tester, "{name}", installer))
      }

      expect saved.status() == 201
      @copies += 1
      @clients[client].files[name] = @copies
      @clients[client].must_upload = false
    }
    :send => @take_step(Step { ..step, action: if @ask(client, name) { :answer } else { :upload } })
    :ask => _ = @ask(client, name)
    :answer => if @clients[client].asked.take() is some((challenge, asked_name)) {
      source = @source_for(@clients[client], asked_name)
      status = answer_with(tester, challenge, installer).status()
      expect status == if source is none { 409 } else { 201 }
      if source is not none { @clients[client].files[asked_name] = source }
    }
    :download => _ = @downloads(client, name)
    :delete => {
      _ = tester.delete("/files/{name}")
      @clients[client].files[name] = none
    }
    :publish => {
      expect upload_public("setup.exe", installer).status() == 201
      @copies += 1
      @published = @copies
    }
    :withdraw => {
      _ = operator().delete("/public/setup.exe")
      @published = none
    }
    :damage => {
      damage_every_copy(harm)
      @broken = @copies
      if harm is not :changed { @unreadable = @copies }
    }
    :restart => {
      kill()
      start([])
    }
  }
}

// Returns whether there's a challenge to answer.
fn Model.ask(edit self, client: Pick, name: Name) -> Bool {
  reply = declare(@clients[client].tester, "{name}", installer)
  is_challenged = @source_for(@clients[client], name) is some(number) and number > @unreadable
  expect reply.status() == if is_challenged { 201 } else { 200 }
  expect reply.text_at("next") == if is_challenged { "answer" } else { "upload" }
  if is_challenged { @clients[client].asked = (reply, name) }
  is_challenged
}

// Returns false if the name is there and its download fails.
fn Model.downloads(edit self, client: Pick, name: Name) -> Bool {
  number = @clients[client].files[name] else return true
  if number > @broken {
    expect download(@clients[client].tester, "{name}") == installer
    return true
  }

  expect @clients[client].tester.get("/files/{name}/content").status() == 500
  @clients[client].must_upload = true
  @clients[client].doubted = @copies
  false
}

fn check_steps(steps: [Step], delay: Duration = 0s) {
  with_delay(delay, () => {
    var model = Model { clients: ["acme", "bolt"].map(name => Client { tester: tester_of(name) }) }
    for step in steps { model.take_step(step) }

    // Whatever came before, and whatever the model says, sending a file once mends its download.
    for client in 0..2 {
      for name in 0..3 {
        if model.downloads(client, name) { continue }

        model.take_step(Step { action: :send, client, name })
        expect download(model.clients[client].tester, "{name}") == installer
      }
    }
  })
}

test "whenever stored bytes are damaged, sending the file again mends a failed download" (
  steps: [Step; 24],
  housekeeping_waits: Bool,
) {
  set_time_limit(5m)
  check_steps(steps, delay: if housekeeping_waits { 30m } else { 0s })
}

test "after a failed download and an upload, no skip gets a damaged copy" {
  set_time_limit(5m)
  check_steps([
    Step { action: :publish },
    Step { action: :send },
    Step { action: :upload, name: 1 },
    Step { action: :send, client: 1 },
    Step { action: :ask, name: 2 },
    Step { action: :damage, harm: each(Harm.all) },
    Step { action: :download, name: 1 },
    Step { action: :send, client: 1, name: 1 },
    Step { action: each(Action.answer, :publish, :restart) },
    Step { action: :send, name: 2 },
    Step { action: each(Action.ask, :delete), name: 2 },
    Step { action: :send, name: 1 },
  ])
}

test "a skip under a name that has a good copy keeps it, though another name's is damaged" {
  with_server(() => {
    acme = tester_of("acme")
    _ = upload(acme, "a.exe", installer)
    wait(10s)
    damage_every_copy(:changed)
    _ = upload(acme, "b.exe", installer)
    wait(10s)
    expect scenes.skip(acme, "b.exe", installer).status() == 201
    wait(10s)
    expect download(acme, "b.exe") == installer

    expect acme.get("/files/a.exe/content").status() == 500
    expect declare(acme, "z.exe", installer).text_at("next") == "upload"
    _ = upload(acme, "z.exe", installer)
    expect scenes.skip(acme, "a.exe", installer).status() == 201
    expect download(acme, "a.exe") == installer
  })
}

test "a declaration gets a next step if a similar file has bytes missing" {
  with_server(() => {
    acme = tester_of("acme")
    is_public = each(true, false)
    _ = if is_public { upload_public("a", installer) } else { upload(acme, "a", installer) }
    damage_every_copy(each(Harm.cut_short, :removed))

    similar = noise(installer.size, seed: 3)
    _ = upload(acme, "b", similar)
    expect declare(acme, "c", similar).body == `{"next":"upload"}`
  })
}

test "colleagues who meet the damage at the same time each mend their file" {
  with_server(() => {
    acme = open_contract("acme")
    testers = ["asha", "ravi", "mira"].map(name => issue_key(acme, name))
    for at, tester in testers { _ = upload(tester, "{at}", installer) }
    wait(10s)
    damage_every_copy(:changed)
    _ = simulate(only: [], () => tasks.map_index(3, at => {
      expect testers[at].get("/files/{at}/content").status() == 500
      step = declare(testers[at], "{at}", installer)
      if step.status() == 200 or answer_with(testers[at], step, installer).status() != 201 {
        expect upload(testers[at], "{at}", installer).status() == 201
      }

      expect download(testers[at], "{at}") == installer
    }))
  })
}

test "good copies are shared, whatever has become of an earlier one" {
  with_server(() => {
    _ = upload(tester_of("acme"), "setup.exe", installer)
    wait(10s)
    damage_every_copy(each(Harm.all))
    damaged = stored_files().size
    for name in ["bolt", "cora"] { _ = upload(tester_of(name), "setup.exe", installer) }
    wait(1m)
    expect stored_files().size == damaged + 1
  })
}

test "a download records damage on a full disk too, and the record goes with the contract" {
  with_server(() => {
    client = open_contract("acme")
    acme = issue_key(client, "asha")
    _ = upload(acme, "setup.exe", installer)
    wait(10s)
    damage_every_copy(:changed)
    scenarios.main_host().edit_disk(disk => disk.free_bytes = 0)
    expect upload(acme, "other.exe", installer).status() == 507
    expect acme.get("/files/setup.exe/content").status() == 500
    expect declare(acme, "setup.exe", installer).text_at("next") == "upload"

    expect operator().delete("/clients/{client}").status() == 204
    expect scenarios.stored_rows("damage").is_empty()
  })
}

test "if the disk takes no writes at all, the next download records the damage" {
  with_server(() => {
    acme = tester_of("acme")
    _ = upload(acme, "setup.exe", installer)
    wait(10s)
    damage_every_copy(:changed)
    for fault in [scenarios.DiskFault.full, :ok] {
      scenarios.set_disk_fault(fault)
      wait(10s)
      expect acme.get("/files/setup.exe/content").status() == 500
    }

    expect declare(acme, "setup.exe", installer).text_at("next") == "upload"
  })
}
