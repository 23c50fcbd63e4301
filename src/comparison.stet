// Comparing two stored files. A matching checksum is never taken as evidence.
import error
import tasks
import server/attachments { File }
import ./byte_ranges { ByteRange }
import ./storage

// Two files that had the same byte at every offset. Only `compare` can make one.
pub type Identical { pub readonly duplicate: File, pub readonly kept: File }

pub fn compare(duplicate: File, kept: File) -> Identical? {
  claim if succeeds and result is some(pair) {
    pair.duplicate == duplicate and pair.kept == kept and duplicate.blob.size == kept.blob.size
  }

  claim if succeeds and result is not none {
    every range in byte_ranges.pieces(storage.chunk_bytes, kept.blob.size) {
      agree_in(duplicate, kept, range) returned true
    }
  }

  if duplicate.blob.size != kept.blob.size { return none }

  for range in byte_ranges.pieces(storage.chunk_bytes, kept.blob.size) {
    if not agree_in(duplicate, kept, range) { return none }
    if not tasks.yield_now() { fail error.stopped("the comparison was cut short") }
  }

  Identical { duplicate, kept }
}

fn agree_in(first: File, second: File, range: ByteRange) -> Bool {
  claim if succeeds and result {
    any storage.read_file(file, read) returned bytes {
      file == first and read == range and storage.read_file(second, range) returned bytes
    }
  }

  storage.read_file(first, range) == storage.read_file(second, range)
}
