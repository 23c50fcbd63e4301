// What a client uses, and how much it may. Each entry counts in full, however it's stored.
import error
import json { Json }
import server/slots
import ./access { Viewer }
import ./state { State, database, public_collection }

pub const default_bytes = 1 << 40
pub const max_file_bytes = 8 << 30

pub type FileSize = Int where 0 <= it <= max_file_bytes

// This also keeps the end of a contract small enough for one change.
const max_files = 10_000

// An upload whose sender has given up may still be saved in its turn, so that mustn't be long
// after.
const max_wait_for_turn = 30s

pub data Usage { files: Int, bytes: Size, quota_bytes: Size }
pub Usage is Json

// Returns none if the client has no contract.
pub fn usage(state: State, client: Str) -> Usage? {
  Usage {
    files: state.entries.count_under(client),
    bytes: state.entries.sum_by(it => it.bytes_in_collection, client),
    quota_bytes: try state.clients.get(client)?.quota_bytes,
  }
}

// Whether a file of `size` bytes fits, as a new file or in place of one of `replaced` bytes.
fn Usage.has_room(self, size: Size, replaced: Size?) -> Bool {
  match replaced {
    some(freed) => @bytes - freed + size <= @quota_bytes
    none => @files < max_files and @bytes + size <= @quota_bytes
  }
}

pub fn has_room(state: State, viewer: Viewer, name: Str, size: Size) -> Bool {
  if viewer.collection == public_collection { return true }

  replaced = state.entries.get((viewer.collection, name))?.size
  usage(state, viewer.collection) is some(used) and used.has_room(size, replaced)
}

pub fn require_room(state: State, viewer: Viewer, name: Str, size: Size) {
  if not has_room(state, viewer, name, size) { fail exceeded() }
}

// Calls `receive` with the most bytes that an upload may put on the disk. A client's uploads take
// turns, so that those under way never have more than its quota there between them.
pub fn with_room_to_arrive<R, E>(
  viewer: Viewer,
  name: Str,
  length: Size?,
  receive: fn(Size) -> R fails E,
) -> R fails E | error.Error {
  if viewer.collection == public_collection { return receive(max_file_bytes) }

  // This spares a long transfer that can't be saved. The quota is checked again at its end.
  require_room(database.state(), viewer, name, length else 0)

  quota_bytes = error.found(database.state().clients.get(viewer.collection)).quota_bytes
  max_bytes = length else min(quota_bytes, max_file_bytes)
  received = slots.run_when_free_by_size(
    "uploads of {viewer.collection}",
    max_bytes,
    quota_bytes,
    max_wait_for_turn,
    () => receive(max_bytes),
  )

  received else fail error.new(429, code: "too_many_uploads")
}

pub fn exceeded() -> error.Error {
  error.conflict("there's no room for this file", code: "over_quota")
}
