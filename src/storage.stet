// Reading an upload's bytes for a viewer.
import ./access { Viewer }
import ./byte_ranges { ByteRange }
import ./disk
import ./state { database }

// How much to read at a time, when going through a whole file.
pub const chunk_bytes = 256 << 10

// Returns part of an upload, or none if the viewer can no longer see it.
//
// Sharing may move the upload to another file and delete the first at any moment. An error then
// would reveal that someone else has the same bytes, so the read follows the move.
pub fn read(viewer: Viewer, upload: Str, range: ByteRange) -> List<u8>? {
  claim before disk.read(file, _) {
    last Viewer.stored_file(viewer, _, upload) returned some(found) and found == file
  }

  loop {
    file = try viewer.stored_file(database.state(), upload)
    return disk.read(file, range) catch failure {
      if viewer.stored_file(database.state(), upload) == file { fail failure }
      continue
    }
  }
}
