// What a start does with the files on the disk, after anything that can have happened to the store.
import server/scenarios {
  TestClient, checkpoint, kill, main_host, move_clock, remove_file, start, wait, write_file,
}
import ./scenes {
  download, files_in, finish, replace_store, send_all, store_files, tester_of, upload, with_delay,
}

with scenarios

type Action =
  | upload
  | upload_in_pieces
  | delete
  | fail_to_delete
  | cut_off_upload
  | pass_time
  | restart
  | back_up_store
  | restore_store
  | lose_store
  | copy_back_set_aside

type Pick = Int where 0 <= it <= 1

data Step { action: Action, name: Pick = 0 }

// What one copy of the store has been told. No two uploads have the same bytes.
data History { held: Map<Pick, List<u8>> = Map(), uploaded: List<List<u8>> = [] }

data Model {
  tester: TestClient,
  history: History = History {},
  backup: (Map<Text, List<u8>>, History)? = none,
  upload_count: Int = 0,
}

const part_of_upload = "x".repeat(300_000)

// Each file stays, is set aside or goes, and nothing that was set aside before is touched.
fn Model.start_server(self) {
  (stored, set_aside) = (files_in("data/files").values(), files_in("data/set-aside"))
  kept = stored.filter(bytes => @history.held.values().has(bytes))
  unknown = stored.filter(bytes => bytes.starts_with("build") and not @history.uploaded.has(bytes))

  since = checkpoint()
  start([])
  expect files_in("data/files").values().sorted() == kept.sorted()

  var added = files_in("data/set-aside")
  for path, bytes in set_aside { expect added.swap_remove(path) == bytes }
  expect added.values().sorted() == unknown.sorted()
  expect since.was_logged("moved {unknown.size} ")

  expect @tester.get("/usage").int_at("files") == @history.held.size
  for name, bytes in @history.held {
    if kept.has(bytes) { expect download(@tester, "{name}") == bytes }
  }
}

fn Model.take_step(edit self, step: Step) {
  match step.action {
    :upload | :upload_in_pieces => {
      @upload_count += 1
      bytes = "build {@upload_count}".into_bytes()
      saved = if step.action is :upload {
        upload(@tester, "{step.name}", bytes)
      } else {
        finish(@tester, send_all(@tester, "{step.name}", bytes))
      }

      expect saved.status() == 201
      @history.held[step.name] = bytes
      @history.uploaded.push(bytes)
      return
    }
    :delete => {
      _ = @tester.delete("/files/{step.name}")
      _ = @history.held.swap_remove(step.name)
      return
    }
    :pass_time => return wait(5s)

    // The rest stop the server, and start it again.
    :fail_to_delete => {
      main_host().edit_disk(disk => disk.denied = ["data/files"])
      @take_step(Step { ..step, action: :delete })
      wait(5s)
      if step.name == 1 {  // This is long enough for the job to be given up.
        move_clock(100h)
        wait(1m)
      }

      kill()
      main_host().edit_disk(disk => disk.denied = [])
    }
    :cut_off_upload => {
      head = scenes.head_of(@tester, "PUT /files/{step.name}", "content-length: 999999")
      _ = scenarios.write("cut off", head + part_of_upload, 1s)
      kill()
      scenarios.close("cut off")
    }
    :restart => kill()
    :back_up_store => {
      kill()
      @backup = (store_files(), @history)
    }
    :restore_store => {
      kill()
      if @backup is some((files, history)) {
        replace_store(files)
        @history = history
      }
    }
    :lose_store => {
      kill()
      if not files_in("data/files").is_empty() {
        expect_refusal(leaves_empty_files: step.name == 1)
      }
    }
    :copy_back_set_aside => {
      kill()
      if files_in("data/set-aside").entry_list().first() is some(file) {
        write_file(file.key.replace("set-aside", "files"), file.value)
      }
    }
  }

  @start_server()
}

// Tries a start without the store, and puts that back.
fn expect_refusal(leaves_empty_files: Bool) {
  store = store_files()
  for path in store.keys() {
    if leaves_empty_files { write_file(path, []) } else { remove_file(path) }
  }

  before = files_in("data")
  command = scenarios.start_command("")
  expect command.wait_for_exit(10s) == 1 and command.stderr().contains("the store is missing")
  expect files_in("data") == before
  replace_store(store)
}

fn check_steps(steps: [Step]) {
  with_delay(2s, () => {
    var model = Model { tester: tester_of("acme") }
    for step in steps { model.take_step(step) }
    model.take_step(Step { action: :restart })
  })
}

test "a start deletes only what was cut off or deleted, and sets aside what it doesn't know" (
  steps: [Step; 16],
) {
  set_time_limit(5m)
  check_steps(steps)
}

test "that holds whatever follows a restore that set a file aside" {
  set_time_limit(5m)
  name = each(0..2)
  check_steps([
    Step { action: :upload, name },
    Step { action: :back_up_store },
    Step { action: :upload, name: 1 - name },
    Step { action: :restore_store },
    Step { action: each(Action.all), name },
  ])
}
