// The folder that has the uploads' bytes. A file there has a random name, and its bytes never
// change, unless it's the partial file of an unfinished upload.
//
// Each upload keeps a name of its own, and those that share storage are hard links to one copy. So
// the disk counts who needs a copy. The store mustn't, since an older one may be put in its place.
//
// server/attachments would do this job, but a challenge and a comparison have to read parts of a
// file, and the module that reads an attachment isn't in this project's copy of Stet.
import codec
import error
import file_changes { Spool }
import file_details
import io
import settings
import sha256 { Sha256 }
import tasks
import server/slots
import ./byte_ranges { ByteRange }
import ./comparison { Identical }
import ./ids

// `main` gives this to the routes and the jobs.
pub data FilesFolder { path: Path }

pub data StoredFile { id: Text, size: Size, sha256: Text }

// A stored file's bytes are missing or have changed, or it can't be opened or read. A handler can't
// fail with this.
pub data Unreadable { is_disk_error: Bool, cause: error.Error }

// Fails with Unreadable, unless the server was short of something or was stopping, which says
// nothing about the file.
fn fail_to_read(failure: io.Error) -> never fails Unreadable | error.Error {
  cause = failure.no_effect_error()
  if failure.reason.is_transient() or failure.reason is :canceled { fail cause }
  fail Unreadable { is_disk_error: failure.reason is :other, cause }
}

fn path_of(id: Str) -> Path { "{settings.Given<FilesFolder>.get().path}/{id}" }

// Saves the chunks that `source` returns. If it fails, no file appears.
pub fn write(source: fn() -> List<u8>? fails error.Error) -> StoredFile {
  id = ids.random()
  var hash = Sha256.new()
  io.save_with(path_of(id), add => {
    while source() is some(chunk) {
      hash.add(chunk)
      add(chunk)
    }
  })

  StoredFile { id, size: hash.size(), sha256: codec.hex(hash.digest()) }
}

pub fn read(file: StoredFile, range: ByteRange) -> List<u8> fails Unreadable | error.Error {
  claim if succeeds { result.size == range.length }

  read_named(file.id, range)
}

pub fn read_partial(upload: Str, range: ByteRange) -> List<u8> fails Unreadable | error.Error {
  read_named(partial_name(upload), range)
}

fn read_named(name: Str, range: ByteRange) -> List<u8> fails Unreadable | error.Error {
  bytes = {
    file = io.open(path_of(name))

    // Reading a pipe would wait for ever.
    if file.stat().kind is :file { file.read_exact(range.offset, range.length) } else { none }
  } catch failure {
    fail_to_read(failure)
  }

  bytes else fail Unreadable {
    is_disk_error: false,
    cause: error.other("a stored file is shorter than it was, or is no longer a file"),
  }
}

pub fn remove(id: Str) fails error.Error {
  io.remove(path_of(id)) catch failure { fail failure.error() }
}

// Files that share storage have the same one of these.
pub data Inode { device: Int, number: Int }

// Returns none unless there's a plain file by that name.
pub fn inode_of(file: StoredFile) -> Inode? {
  found = try (io.stat_no_follow(path_of(file.id)) catch failure { fail_to_read(failure) })
  if found.kind is :file { Inode { device: found.device, number: found.inode } } else { none }
}

// A link has this in its name until it takes the place of a duplicate.
pub const new_link_suffix = ".link"

// Makes the duplicate a hard link to the kept file, in one step. Returns false if either has gone,
// or the disk won't give that copy another link.
pub fn share(pair: Identical) -> Bool {
  // Only the duplicate is replaced, and only by a link to the file that it was compared with.
  claim before file_details.make_hard_link(from, _) { path_of(pair.kept.id) returned from }
  claim before io.rename(from, to, _) {
    file_details.make_hard_link(_, from) returned _ and path_of(pair.duplicate.id) returned to
  }

  Identical { duplicate, kept } = pair
  with_lock(duplicate.id, () => {
    own_copy = inode_of(duplicate) else return false
    if own_copy == inode_of(kept) { return true }

    link = path_of("{duplicate.id}{new_link_suffix}")
    io.remove(link, durable: false)  // An earlier try may have left it.
    file_details.make_hard_link(path_of(kept.id), link) catch failure {
      if failure.reason is not (:missing | :invalid | :unsupported | :denied) { fail failure }
      Log.line("couldn't share a stored file: {failure}")
      return false
    }

    io.rename(link, path_of(duplicate.id)) catch failure {
      as_cleanup(() => io.remove(link))
      fail failure
    }

    true
  }) catch io.Error(failure) {
    fail failure.error()
  }
}

// Links `to` to the file `from`, if that's there and `to` isn't. Only data from an earlier version
// needs this, and earlier_uploads.stet says why.
pub fn link_if_missing(from: Str, to: Str) fails io.Error {
  if io.stat_no_follow(path_of(to)) is none and io.stat_no_follow(path_of(from)) is not none {
    file_details.make_hard_link(path_of(from), path_of(to))
  }
}

// The name of the file that has an unfinished upload's bytes so far. No stored file's id is like
// it.
pub fn partial_name(upload: Str) -> Text { "{upload}.part" }

// Whatever shares or deletes a file, or writes or finishes a partial one, holds its lock.
pub fn with_lock<R, E>(name: Str, use: fn() -> R fails E) -> R fails E | error.Error {
  slots.run_when_free("file {name}", () => 1, forever, use)
    else fail error.unavailable("the upload is busy")
}

// Gathers a piece in a file that has no name, so that nothing is left of one that breaks off.
pub fn with_piece<R: Owned>(
  source: fn() -> List<u8>? fails error.Error,
  use: fn(edit Spool) -> R fails error.Error | io.Error,
) -> R {
  file_changes.spool_with(settings.Given<FilesFolder>.get().path, held: 64 << 10, piece => {
    while source() is some(chunk) { piece.add(chunk) }
    use(edit piece)
  })
}

// Puts the piece at `offset` in the upload's partial file, where it then outlasts a power failure.
pub fn append(upload: Str, offset: Size, edit piece: Spool) {
  claim if succeeds { io.File.sync returned _ }

  file = io.open_to_write(path_of(partial_name(upload)))

  // This cuts off any piece that didn't count. If its sync failed, writing over it wouldn't last.
  file.resize(offset)

  var at: Size = 0
  while piece.next(edit at) is some(chunk) {
    file.add(chunk)
    if not tasks.yield_now() { fail error.stopped("saving the piece was cut short") }
  }

  file.sync()
}
