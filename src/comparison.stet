// Comparing two stored files. A matching checksum is never taken as evidence.
import error
import tasks
import server/attachments { File }
import ./byte_ranges { ByteRange }
import ./storage

// Two files that had the same byte at every offset. Only `compare` can make one.
pub type Identical { pub readonly duplicate: File, pub readonly kept: File }

pub fn compare(duplicate: File, kept: File) -> Identical? {
  if duplicate.blob.size != kept.blob.size { return none }

  for range in byte_ranges.pieces(storage.chunk_bytes, kept.blob.size) {
    if not agree_in(duplicate, kept, range) { return none }
    if not tasks.yield_now() { fail error.stopped("the comparison was cut short") }
  }

  Identical { duplicate, kept }
}

fn agree_in(first: File, second: File, range: ByteRange) -> Bool {
  storage.read_file(first, range) == storage.read_file(second, range)
}
