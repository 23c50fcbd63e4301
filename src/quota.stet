// What a client uses, and how much it may. Each entry counts in full, however it's stored.
import error
import json { Json }
import ./access { Viewer }
import ./state { State, public_collection }

pub const default_bytes = 1 << 40

// This also keeps the end of a contract small enough for one change.
const max_files = 10_000

pub data Usage { files: Int, bytes: Size, quota_bytes: Size }
pub Usage is Json

// Returns none if the client has no contract.
pub fn usage(state: State, client: Str) -> Usage? {
  Usage {
    files: state.entries.count_under(client),
    bytes: state.entries.sum_by(it => it.bytes_in_collection, client),
    quota_bytes: try state.clients.get(client)?.quota_bytes,
  }
}

// Whether a file of `size` bytes fits, as a new file or in place of one of `replaced` bytes.
fn Usage.has_room(self, size: Size, replaced: Size?) -> Bool {
  match replaced {
    some(freed) => @bytes - freed + size <= @quota_bytes
    none => @files < max_files and @bytes + size <= @quota_bytes
  }
}

pub fn has_room(state: State, viewer: Viewer, name: Str, size: Size) -> Bool {
  if viewer.collection == public_collection { return true }

  replaced = state.entries.get((viewer.collection, name))?.size
  usage(state, viewer.collection) is some(used) and used.has_room(size, replaced)
}

pub fn require_room(state: State, viewer: Viewer, name: Str, size: Size) {
  if not has_room(state, viewer, name, size) { fail exceeded() }
}

pub fn exceeded() -> error.Error {
  error.conflict("there's no room for this file", code: "over_quota")
}
