// Cutting a file into slices of one size, of which the last may be shorter.
import json { Json }

pub data ByteRange { offset: Size, length: Size }
pub ByteRange is Json

pub fn ByteRange.end(self) -> Int { @offset + @length }

pub spec fn covers(ranges: [ByteRange], at: Int) -> Bool {
  any range in ranges { range.offset <= at < range.offset + range.length }
}

// The part of this range that a file of that size has, if it has any.
pub fn ByteRange.cut_off_at(self, file_bytes: Size) -> ByteRange? {
  if @offset >= file_bytes { return none }
  ByteRange { offset: @offset, length: min(@length, file_bytes - @offset) }
}

pub fn nth_slice(index: Size, slice_bytes: Size, file_bytes: Size) -> ByteRange {
  require slice_bytes > 0, index * slice_bytes < file_bytes

  offset = index * slice_bytes
  ByteRange { offset, length: min(slice_bytes, file_bytes - offset) }
}

pub fn slices(slice_bytes: Size, file_bytes: Size) -> List<ByteRange> {
  require slice_bytes > 0

  // No byte is left out.
  claim every at in 0..file_bytes {
    result.get(at / slice_bytes) is some(range) and range.offset <= at < range.offset + range.length
  }

  List.filled_by(
    file_bytes.ceil_div(slice_bytes),
    index => nth_slice(index, slice_bytes, file_bytes),
  )
}

test "the slices have each byte once, in order" {
  file_bytes = each(0..10)
  var covered = 0
  for range in slices(each(1..5), file_bytes) {
    expect range.offset == covered and range.length > 0
    covered = range.end()
  }

  expect covered == file_bytes
}
