// Nobody knows two files with one SHA-256, so no request can make the server compare files that
// differ. These tests store such pairs themselves.
import system { FakeDisk }
import server/rules
import server/saved_state
import ./samples { noise, with_byte_changed }
import ./state { Upload, database }
import ./storage { chunk_bytes }

with Fs, Disk, FileInfo, FileControl = FakeDisk.new()

fn are_found_identical(first: [u8], second: [u8]) -> Bool {
  var is_identical = false
  with saved_state.Store = database.open_in("data") {
    database.upkeep().run(() => {
      is_identical = compare(stored(first), stored(second)) is not none
    })
  }

  is_identical
}

fn stored(bytes: [u8]) -> File {
  folder = database.upload_folder()
  attachments.create_many(
    rules.no_caller(),
    "test",
    folder,
    [bytes],
    database,
    (state, tx, made) => {
      state.uploads.insert(tx.new_id(), Upload { file: made[0], stage: :listed })
      made[0]
    },
  )
}

test "files with the same bytes are identical" {
  installer = noise(each(0, 1, chunk_bytes, 2 * chunk_bytes + 100))
  expect are_found_identical(installer, installer)
}

test "a single byte that differs is noticed, at either end of any chunk" {
  installer = noise(2 * chunk_bytes + 100)
  offset =
    each(0, chunk_bytes - 1, chunk_bytes, 2 * chunk_bytes - 1, 2 * chunk_bytes, installer.size - 1)
  expect not are_found_identical(installer, with_byte_changed(installer, offset))
}

test "a file isn't identical to a longer one that begins with it" {
  expect not are_found_identical("build", "build 2")
}
