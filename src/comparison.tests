import io
import settings
import system { FakeDisk }
import ./samples { noise, with_byte_changed }
import ./storage { chunk_bytes }

with Fs, Disk, FileInfo, FileControl = FakeDisk.new()
with settings.Given = settings.give(disk.FilesFolder { path: "files" })

fn are_found_identical(first: [u8], second: [u8]) -> Bool {
  io.make_folders("files")
  compare(stored(first), stored(second)) is not none
}

// Every file gets the same checksum, so that only their bytes can tell them apart.
fn stored(bytes: [u8]) -> StoredFile {
  var unsent: List<u8>? = copy bytes
  StoredFile { ..disk.write(() => unsent.take()), sha256: "" }
}

test "files with the same bytes are identical" {
  installer = noise(each(0, 1, chunk_bytes, 2 * chunk_bytes + 100))
  expect are_found_identical(installer, installer)
}

test "a single byte that differs is noticed, at either end of any chunk" {
  installer = noise(2 * chunk_bytes + 100)
  offset =
    each(0, chunk_bytes - 1, chunk_bytes, 2 * chunk_bytes - 1, 2 * chunk_bytes, installer.size - 1)
  expect not are_found_identical(installer, with_byte_changed(installer, offset))
}

test "a file isn't identical to a longer one that begins with it" {
  expect not are_found_identical("build", "build 2")
}

test "a file that can't be read is reported as that, unless the cause is passing" {
  io.make_folders("files")
  (first, second, reason) = (stored("build"), stored("build"), each(system.FsError.all))
  Disk.read_at.answer_next(:failed(reason))
  if reason is :too_many | :busy | :full | :canceled {
    expect compare(first, second) fails error.Error { .. }
  } else {
    expect compare(first, second) fails disk.Unreadable { .. }
  }
}
