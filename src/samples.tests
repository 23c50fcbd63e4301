// Files for tests to upload.
import codec
import random
import sha256
import ./survey { Survey, Surveyor }

// Bytes with no pattern, which are the same for the same seed.
pub fn noise(size: Int, seed: Int = 1) -> List<u8> {
  var rng = random.new(seed)
  List.filled_by(size, _ => u8(rng.below(256)))
}

pub fn checksum(bytes: [u8]) -> Text { codec.hex(sha256.sha256(bytes)) }

pub fn with_byte_changed(take bytes: List<u8>, offset: Int) -> List<u8> {
  bytes[offset] = ~bytes[offset]
  bytes
}

pub fn zeros(size: Int) -> List<u8> { List.filled(size, u8(0)) }

pub fn survey_of(bytes: [u8]) -> Survey {
  var surveyor = Surveyor()
  surveyor.add(bytes)
  surveyor.survey()
}
