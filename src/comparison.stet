// Comparing two stored files. A matching checksum is never taken as evidence.
import error
import tasks
import ./byte_ranges { ByteRange }
import ./disk { StoredFile }
import ./storage

// Two files that had the same byte at every offset. Only `compare` can make one.
pub type Identical { pub readonly duplicate: StoredFile, pub readonly kept: StoredFile }
  claim @duplicate.size == @kept.size and @duplicate.sha256 == @kept.sha256

pub fn compare(duplicate: StoredFile, kept: StoredFile) -> Identical? {
  claim if succeeds and result is some(pair) {
    pair.duplicate == duplicate and pair.kept == kept and duplicate.size == kept.size
  }

  claim if succeeds and result is not none {
    every range in byte_ranges.slices(storage.chunk_bytes, kept.size) {
      agree_in(duplicate, kept, range) returned true
    }
  }

  if duplicate.size != kept.size or duplicate.sha256 != kept.sha256 { return none }

  for range in byte_ranges.slices(storage.chunk_bytes, kept.size) {
    if not agree_in(duplicate, kept, range) { return none }
    if not tasks.yield_now() { fail error.stopped("the comparison was cut short") }
  }

  Identical { duplicate, kept }
}

fn agree_in(first: StoredFile, second: StoredFile, range: ByteRange) -> Bool {
  claim if succeeds and result {
    any disk.read(file, read) returned bytes {
      file == first and read == range and disk.read(second, range) returned bytes
    }
  }

  disk.read(first, range) == disk.read(second, range)
}
