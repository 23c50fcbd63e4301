// Reading an upload's bytes for a viewer.
import ./access { Viewer }
import ./byte_ranges { ByteRange }
import ./disk
import ./state { database }

// How much to read at a time, when going through a whole file.
pub const chunk_bytes = 256 << 10

// Returns part of an upload, or none if the viewer can no longer see it.
pub fn read(viewer: Viewer, upload: Str, range: ByteRange) -> List<u8>? {
  claim before disk.read(file, _) {
    last Viewer.stored_file(viewer, _, upload) returned some(found) and found == file
  }

  disk.read(try viewer.stored_file(database.state(), upload), range) catch failure {
    // A file that has just been deleted isn't damaged.
    if viewer.stored_file(database.state(), upload) is none { return none }
    fail failure
  }
}
