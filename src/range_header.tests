// The offsets that a header gets from a file of that size, or none if it's ignored.
fn offsets_for(range: Str, file_bytes: Size) -> List<Int>? {
  match portion_of(range, file_bytes) {
    :whole => none
    :outside => some([])
    :part(part) => {
      expect part.length > 0
      List.filled_by(part.length, at => part.offset + at)
    }
  }
}

test "a range gets each byte that it names and that the file has" {
  size = each(0, 1, 2, 10, 11)
  file = List.filled_by(size, at => at)
  for a in 0..13 {
    expect offsets_for("bytes={a}-", size) == file.filter(at => at >= a)
    expect offsets_for("bytes=-{a}", size) == copy file.last_items(a)
    for b in 0..13 {
      named = if b < a { none } else { some(file.filter(at => a <= at <= b)) }
      expect offsets_for("bytes={a}-{b}", size) == named
      expect offsets_for("bytes=00{a}-{b}", size) == named
      expect offsets_for("bytes={a}-00{b}", size) == named
    }
  }
}

test "a range's numbers may be of any length" {
  (huge, larger) = ("9".repeat(30), "1" + "0".repeat(30))
  expect offsets_for("bytes=1-{huge}", 3) == some([1, 2])
  expect offsets_for("bytes=-{huge}", 3) == some([0, 1, 2])
  expect offsets_for("bytes={huge}-", 3) == some([])
  expect offsets_for("bytes={huge}-{larger}", 3) == some([])
  expect offsets_for("bytes={larger}-{huge}", 3) is none
  expect offsets_for("bytes={"0".repeat(30)}2-", 3) == some([2])
}

test "any other range is ignored" {
  for numbers in [
    "", "-", "1", "--1", "1--2", "1-2-", "+1-2", "1-+2", "x-1", "1-x", "1 -2", " 1-2",
  ] {
    expect offsets_for("bytes={numbers}", 10) is none
  }

  for range in ["", "1-2", "Bytes=1-2", "bytes 1-2", "bytes=1-2,", "bytes=1-,3-", "bytes=-1,-2"] {
    expect offsets_for(range, 10) is none
  }
}
