// What a tester says about a file before sending any of it, to skip it or to send it in pieces.
import json { Json }
import ./quota { FileSize }
import ./state { FileName }

pub type Sha256Hex = Text
  where it.size == 64 and it.bytes.all(digit => digit.to_digit(16) is not none),
    "must be 64 hex digits"

// `sha256` is private because it may be in capitals, and so wouldn't match a stored checksum.
pub type Declaration { pub name: FileName, sha256: Sha256Hex, pub size: FileSize }
pub Declaration is Json

pub fn Declaration.checksum(self) -> Text { @sha256.lower_ascii() }
