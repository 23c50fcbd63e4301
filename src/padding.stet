// Recognizing padding: bytes that someone could guess without having the file.

// The longest pattern in common use is the "PADDINGXXPADDING" of Windows programs.
const max_pattern_bytes = 16

// Whether at least three quarters of the bytes just carry on a short pattern.
pub fn is_padding(page: [u8]) -> Bool {
  // Every shorter pattern also repeats at one of these distances.
  for distance in max_pattern_bytes / 2 + 1..=max_pattern_bytes {
    if count_surprises(page, distance) * 4 <= page.size { return true }
  }

  false
}

// Counts the bytes that differ from the one `distance` before them.
fn count_surprises(page: [u8], distance: Size) -> Int {
  var count = 0
  for at in distance..page.size {
    count += if page[at] == page[at - distance] { 0 } else { 1 }
  }

  count
}
