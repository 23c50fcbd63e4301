// Reading stored bytes.
import error
import server/attachments
import server/blobs
import ./access { Viewer }
import ./byte_ranges { ByteRange }
import ./state { database }

// How much to read at a time, when going through a whole file.
pub const chunk_bytes = 256 << 10

pub fn read_file(file: attachments.File, range: ByteRange) -> List<u8> {
  require range.end() <= file.blob.size

  var bytes = List<u8>()
  blobs.read(
    database.upload_folder(),
    file.blob,
    range.offset,
    range.end(),
    chunk => bytes.extend(chunk),
  )
  if bytes.size != range.length { fail error.other("a stored file is shorter than it was") }
  bytes
}

// Returns part of an upload, or none if the viewer can no longer see it.
//
// Sharing may move the upload to another file and delete the first at any moment. An error then
// would reveal that someone else has the same bytes, so the read follows the move.
pub fn read(viewer: Viewer, upload: Str, range: ByteRange) -> List<u8>? {
  loop {
    file = try viewer.stored_file(database.state(), upload)
    return read_file(file, range) catch failure {
      if viewer.stored_file(database.state(), upload) == file { fail failure }
      continue
    }
  }
}
