// Recognizing padding: bytes that someone could guess without having the file.

// The longest pattern in common use is the "PADDINGXXPADDING" of Windows programs.
const max_pattern_bytes = 16

// Whether at least three quarters of the bytes just carry on a short pattern.
pub fn is_padding(page: [u8]) -> Bool {
  // Every shorter pattern also repeats at one of these distances.
  for distance in max_pattern_bytes / 2 + 1..=max_pattern_bytes {
    if count_surprises(page, distance) * 4 <= page.size { return true }
  }

  false
}

// A page of content may have padding in it too, as where a program ends. That's found by the cell.
const cell_bytes = 2 * max_pattern_bytes

// Whether `theirs` lacks a byte of this page that's well away from any padding. A run of padding
// may begin in the cell before its first whole one, or in the page before.
pub fn differs_clear_of_padding(page: [u8], theirs: [u8]) -> Bool {
  for at in cell_bytes..=page.size - 2 * cell_bytes by cell_bytes {
    if theirs.slice(at, at + cell_bytes) == page[at..at + cell_bytes] { continue }

    nearby = [at, at - cell_bytes, at + cell_bytes]
    if not nearby.any(start => is_padding(page[start..start + cell_bytes])) { return true }
  }

  false
}

// Counts the bytes that differ from the one `distance` before them.
fn count_surprises(page: [u8], distance: Size) -> Int {
  var count = 0
  for at in distance..page.size {
    count += if page[at] == page[at - distance] { 0 } else { 1 }
  }

  count
}
