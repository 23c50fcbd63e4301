// Restoring the store alone, and putting a newer one back.
import server/scenarios { TestClient, kill, move_clock, start, wait }
import ./samples { noise }
import ./scenes {
  begin_upload, download, files_in, finish, path_of, restart_with, send_all, send_piece,
  store_files, tester_of, upload, with_delay,
}

with scenarios

const installer = noise(5_000)
const delay = 3s

fn finish_housekeeping() { wait(14s) }

fn copy_store() -> Map<Text, List<u8>> {
  kill()
  files = store_files()
  start([])
  files
}

// Acme has had the installer as "a" for some time when the scene begins.
fn with_acme_and_bolt(scene: fn(TestClient, TestClient)) {
  with_delay(delay, () => {
    (acme, bolt) = (tester_of("acme"), tester_of("bolt"))
    _ = upload(acme, "a", installer)
    finish_housekeeping()
    scene(acme, bolt)
  })
}

test "a store from before an upload was shared still has its bytes" {
  with_acme_and_bolt((acme, bolt) => {
    _ = upload(bolt, "b", installer)
    older = copy_store()
    finish_housekeeping()
    _ = restart_with(older)
    finish_housekeeping()
    expect download(bolt, "b") == installer and download(acme, "a") == installer

    expect acme.delete("/files/a").status() == 204
    finish_housekeeping()
    expect download(bolt, "b") == installer
  })
}

test "a deletion under an older store doesn't take a newer upload's bytes" {
  with_acme_and_bolt((acme, bolt) => {
    older = copy_store()
    _ = upload(bolt, "b", installer)
    finish_housekeeping()
    newer = restart_with(older)
    expect acme.delete("/files/a").status() == 204
    finish_housekeeping()

    _ = restart_with(newer)
    finish_housekeeping()
    expect download(bolt, "b") == installer
  })
}

test "an upload that an older store shares keeps its bytes when the newer one deletes the other" {
  with_acme_and_bolt((acme, bolt) => {
    _ = upload(bolt, "b", installer)
    older = copy_store()
    expect acme.delete("/files/a").status() == 204
    newer = restart_with(older)
    finish_housekeeping()

    _ = restart_with(newer)
    finish_housekeeping()
    expect download(bolt, "b") == installer
  })
}

test "a file that's set aside stays when its client's contract ends" {
  with_delay(0s, () => {
    client = scenes.open_contract("acme")
    acme = scenes.issue_key(client, "asha")
    (first, second) = (noise(1 << 20), noise(1 << 20, seed: 2))
    _ = upload(acme, "a", first)
    older = copy_store()
    _ = upload(acme, "b", second)

    _ = restart_with(older)
    expect scenes.operator().delete("/clients/{client}").status() == 204
    kill()
    start([])
    expect files_in("data/files").is_empty()
    expect files_in("data/set-aside").values() == [second]
  })
}

test "an upload that a restored store brings back can't harm the file that it became" {
  with_delay(2s, () => {
    acme = tester_of("acme")
    path = path_of(begin_upload(acme, "a", "build"))
    _ = send_piece(acme, path, 0, "bu")
    backup = store_files()
    expect finish(acme, send_all(acme, "a", "build")).status() == 201

    _ = restart_with(backup)
    expect send_piece(acme, path, 2, "xxx").int_at("received") == 5
    if each(true, false) { expect finish(acme, path).status() == 422 } else { move_clock(168h) }
    wait(1m)
    expect files_in("data/files").is_empty() and acme.get("/files/a").status() == 404
    expect files_in("data/set-aside").values() == ["build".bytes]
  })
}

test "a start with an older store destroys no piece, so the newer one can be put back" {
  with_delay(2s, () => {
    acme = tester_of("acme")
    knows_upload = each(true, false)
    if knows_upload { _ = begin_upload(acme, "a", "build") }
    backup = store_files()
    path = send_all(acme, "a", "build")

    newer = restart_with(backup)
    wait(1m)
    expect files_in("data/set-aside").size == if knows_upload { 0 } else { 1 }

    _ = restart_with(newer)
    expect finish(acme, path).status() == 201 and download(acme, "a") == "build".bytes
  })
}

type Pick = Int where 0 <= it <= 1

type Action = upload | delete | pass_time | back_up | restore

// `client` also picks one of two backups.
data Step { action: Action, client: Pick = 0 }

// What one copy of the store has been told: the number of each client's upload, if it has one, and
// the uploads that it has yet to delete.
data Records { held: [Int?; 2] = [none, none], deleting: List<Int> = [] }

data Backup { files: Map<Text, List<u8>>, records: Records }

// Every upload is of the installer, but the model treats each as if it were a different file.
// `released` has those that were deleted or replaced under any store, and `deleted` those of them
// whose time on the disk has surely run out.
data Model {
  testers: List<TestClient>,
  records: Records = Records {},
  backups: [Backup?; 2] = [none, none],
  uploads: Int = 0,
  released: Set<Int> = Set(),
  deleted: Set<Int> = Set(),
}

fn Model.release(edit self, client: Pick) {
  number = @records.held[client].take() else return
  @released.add(number)
  @records.deleting.push(number)
}

fn Model.finish_deleting(edit self) {
  @deleted.extend(@records.deleting)
  @records.deleting.clear()
}

fn Model.take_step(edit self, step: Step) {
  Step { action, client } = step
  match action {
    :upload => {
      expect upload(@testers[client], "a", installer).status() == 201
      @release(client)
      @uploads += 1
      @records.held[client] = @uploads
    }
    :delete => {
      _ = @testers[client].delete("/files/a")
      @release(client)
    }
    :pass_time => {
      finish_housekeeping()
      @finish_deleting()
    }
    :back_up => {
      @backups[client] = Backup { files: copy_store(), records: @records }
      @finish_deleting()
    }

    // The store that's replaced becomes the backup, so the next restore puts it back.
    :restore => if @backups[client].take() is some(backup) {
      @backups[client] = Backup { files: restart_with(backup.files), records: @records }
      @records = backup.records
      @finish_deleting()
    }
  }
}

// An upload's bytes are there unless its own client has deleted it, under one store or another.
fn Model.check_downloads(self) {
  for client, tester in @testers {
    number = @records.held[client] else continue
    if @deleted.has(number) {
      expect tester.get("/files/a/content").status() == 500
    } else if not @released.has(number) {
      expect download(tester, "a") == installer
    }
  }
}

fn check_steps(steps: [Step]) {
  with_delay(delay, () => {
    var model = Model { testers: [tester_of("acme"), tester_of("bolt")] }
    for step in steps {
      model.take_step(step)
      model.check_downloads()
    }
  })
}

test "whichever stores are restored, equal uploads fare as different files would" (
  steps: [Step; 48],
) {
  set_time_limit(5m)
  check_steps([Step { action: :upload }, Step { action: :upload, client: 1 }] + steps)
}

test "they do whoever deletes theirs, under an older store or the newer one" {
  set_time_limit(5m)
  (backup, deleter, is_under_older) = (each(0..2), each(0..2), each(true, false))
  deletion: List<Step> = [Step { action: :delete, client: deleter }, Step { action: :pass_time }]
  restore: List<Step> = [Step { action: :restore, client: backup }]
  check_steps(
    [
      Step { action: :upload },
      Step { action: :back_up },
      Step { action: :upload, client: 1 },
      Step { action: :back_up, client: 1 },
      Step { action: :pass_time },
    ]
      + (if is_under_older { restore + deletion } else { deletion + restore })
      + restore
  )
}
